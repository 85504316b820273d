# Whistled Across Town

A musical puzzle in nine mornings. Bruno the baker leaves home whistling six notes, and each
neighbor who overhears him gets them wrong in their own way. Plan everyone's errands so that the
tune reaches Viola's window as the melody that she wants, and she'll play you the rest of the song.
The page synthesizes all of its sound.

- **Slide someone's bar** to change when they leave home.
- **Choose someone and click a street** to send them by it. Drag a flag to move that stop, or click
  it to remove it. The arrow keys and Enter add and remove stops too, and Space picks one up to move
  it.
- **Pin a walk that's right,** so that no stray click or nudge changes it.
- **Wind the clock** to see where everyone will be, and **play the morning** to hear what happens.
- **Press a tune in the family tree** to hear it again. The tree marks where the melody went astray.
- **Ask for a hint** to learn who's needed, or **a nudge** to learn whose walk to change, and how.

The browser keeps your plans and pins, and which mornings are solved or nudged. Tabs share them, and
when one changes a morning's plans or pins, or starts it over, another that has it open follows, and
forgets its steps to undo. Opening another morning forgets the steps to undo too.

It's written in Stet, whose pages are experimental, and has only been tried in Chromium.

    stet run --watch                  # serves the page, and prints its address
    stet prove --thorough             # proves the claims
    stet test --thorough --scripts    # runs the tests, some of them in Chromium
    stet release                      # writes the site to site/dist

## The rules

The first three are from SPEC.md.

1. A person learns only from someone within earshot, and from the nearest if there are several.
2. A learned tune is exactly the heard one, with the learner's habit applied once.
3. Winning requires every pitch and every length to match.

The brief left the rest open.

4. Earshot is the whistler's tile and the eight around it. Houses and water don't block it.
5. A tie between whistlers goes to the one who's higher in the list of errands.
6. Everyone keeps the first tune that they hear, and whistles it from the next minute. Viola keeps
   her first one too, but never whistles.
7. Everyone with an errand has to run it, along the streets at a tile a minute, by the morning's
   end. They hear and whistle only while they're out. A walk that would end late leaves earlier, and
   one that's longer than the morning is refused. Viola and Coco the parrot stay put.
8. A tune is "On course" when its lineage begins some line that makes the melody and can be walked.
   - A line of people from Bruno to Viola can be walked if some allowed plans bring each in turn
     within earshot of the one before. Walkers must be outdoors to meet, and each meeting is at
     least a minute after the last.
   - That has two limits. It ignores whether somebody would hear another tune first, and it ignores
     the player's present plans. So it doesn't promise a win, though a hint does.
   - The culprit is the first person whose tune isn't on course. If their lineage begins lines that
     make the melody, and none can be walked, their card says "No way through". On Viola's line, the
     verdict then says that others could mend the tune, but that no walks would get it to her.
9. A walk visits its stops in order, and takes the shortest way to each. Where equally short ways
   part, it prefers a step right, then left, then down, then up. That decides who meets whom, so
   changing it could spoil a saved winning plan.
10. Zara rounds half of an odd length up, so three beats become two and one stays one. Flora and
    Coco count in steps of the C major scale, and Flora keeps the first note.
11. On any screen from 320 pixels up, a minute on a bar is at least 12 pixels wide, the same minute
    lines up on all of the bars, and the page doesn't scroll sideways. On a phone, which is anything
    under 544 pixels, each bar has a row to itself, under the name. This rule is for the usual text
    size, and a width that leaves out any scroll bar.
12. A morning is marked solved only by winning it, and stays solved. But if a save is edited by hand
    so that a field has the wrong type, the game starts afresh.
13. Coco and Viola have rows in the errands too, with the walkers' mark for when and from whom they
    learn. Those who learn nothing are apart from the family tree, under "Out of earshot". The win's
    banner covers none of the map.

### Nudges

14. A *change* gives one unpinned walker any departure that fits, with their present stops, no
    stops, or just one stop. **A nudge looks no further than that,** so it misses a win that needs
    two new stops on one walk. A win by any line counts.
15. A nudge says the first of these that's true: the plans win, one change can win, changes to two
    walkers can win, or there's a way to go yet, unless a pin is in the way (rule 24). The same
    plans and pins always get the same nudge, within three seconds on an ordinary computer.
    - For one walk or two, it picks from every change that's part of such a win. It prefers keeping
      the stops, then no stops, then one stop. Next it prefers the walker who's higher in the
      errands, then the departure nearest their present one, the earlier of two, then the topmost
      stop, then the leftmost.
    - Otherwise it heads for one known solution, and starts with the highest walker whose walk
      differs from it. That may not be the shortest way to a win.
16. From any plans, using one nudge after another reaches winning plans, in no more nudges than the
    morning has walkers. Where a nudge asks for a walk to be unpinned, the player has to do that
    first, and it isn't counted. When a nudge says that one or two walks can win, that many nudges
    do it.
17. A nudge changes no plan until "Use it", and then only the named walker's, exactly as shown, as
    one step to undo. It never reveals an unheard tune. It goes away when the plans or the pins
    change or the morning is started over, in any tab, or when another morning opens. Where the
    errands are below the map, as on a phone, "Show me" puts its sentence and "Use it" right under
    the map, and brings all three into view.
18. "Show me" makes the morning *nudged*, and only "Start over" clears that. Undoing "Start over"
    brings it back, and redoing it clears it again. But plans that Undo left while nudged are still
    nudged when Redo returns to them, even just after a "Start over".
19. Only a win while not nudged earns a tick, and a tick is never lost. A win while nudged solves
    the morning with a different mark, which a tick replaces.

### Pins

20. **No walk changes while it's pinned.** A pinned walker can be chosen, but their bar doesn't
    slide, and trying to add, move or remove a stop only says that the walk is pinned. That holds
    even in a tab that hasn't yet heard of the pin. Coco and Viola can't be pinned.
21. **Pinning or unpinning changes no walk, no tune and no mark.** It's one step to undo, and takes
    away a nudge. It doesn't make the morning nudged or disturb one that's playing, and nor does
    undoing it, redoing it, or doing it in another tab, even after a bar has been slid away and
    back. A bar that another finger holds is kept where it has got to, and a stop that's held is put
    back.
22. Each morning has its own pins. Older saves open with none.
23. "Start over" removes the pins along with the plans, and undoing it brings both back.
24. A nudge never changes a pinned walk, or unpins one. The ticket left open what it does when no
    one or two unpinned walks can win, so this was decided:
    - It puts the pinned walks into the known solution. If that wins, or does after one or two
      changes, there's a way to go yet, and it heads for that win.
    - Otherwise it says "No nudge can find a win with these pins. Try unpinning Pip’s walk.", and
      has nothing to show. It names a pinned walker who could win by one change, or else the highest
      whose walk differs from the known solution. **A win with those pins may still exist.**

### Changing only what was meant

25. **Scrolling the page never changes a walk.** A swipe that scrolls, from a bar or its track,
    chooses nobody, leaves no step to undo, and disturbs neither a nudge nor a morning that's
    playing. So a finger does nothing there until it lifts, or has gone over 15 pixels sideways, and
    more sideways than up or down. From then on it can't scroll. On the map, one finger drags a stop
    and doesn't scroll, and a stop that the mouse is dragging stays under it if the wheel is turned.
26. **A held bar follows the pointer, and never moves against it.** Wherever it's held, it moves as
    far as the pointer has, to the nearest minute that fits, and a slide is one step to undo. If a
    key, Undo or another tab moves it meanwhile, it goes on from there. A click or tap on the bar
    only chooses the walker. One on the empty track brings the bar's middle there, or as near as
    fits, and a drag from there takes it on.
27. **Picking a stop up with Space, and putting it down in the same place, changes nothing,** and
    leaves no step to undo. Carrying it onto another street meanwhile does take away a nudge and
    stop a morning that's playing, as any drag does. A stop that the keys put down off the street
    stays on the last street that it was over. Enter puts a held stop down as Space does, and
    otherwise adds or removes one.
28. With forced colors, light or dark, the bars, their tracks and the clock's hand have edges in the
    theme's colors. The chosen walker's name and a pressed pin are in its highlight, and a suggested
    bar is dashed.
29. When a button moves the page, a second tap or click in the same place on the screen, within half
    a second, does nothing. The same place is within 24 pixels. That goes for any button that's no
    longer under the pointer, whether the page scrolled, shifted or took the button away. Quick
    presses on a button that's still there all count, as do later taps, taps elsewhere and the keys.

## What's proved

These hold for any map and any plans. Three gaps apply to all of them:

- It isn't proved that the code always finishes, or never panics.
- The proofs are about the game's rules. That the page gives them the right morning, plans and pins,
  and shows and keeps their answers, is only tested. So is what the pointer and the keys ask for.
- The proofs about saving cover each change that the page makes to a save that it can read. Getting
  that into the browser's storage and back is only tested. A damaged save loses everything, marks
  included, and if two tabs save within a few milliseconds, one's change may be lost.

What's proved is this:

- **Who learns from whom** (`Family.of`). Bruno starts with the morning's tune. Everyone else who
  learns does so once, from someone who's outdoors, already knows a tune, is within earshot and
  isn't Viola. No whistler is nearer, a tie goes to the first in the list, and nobody misses a
  whistle that they could have heard sooner.
- **What they learn** (`Family.of` and `Habit.apply`). It's their teacher's tune with their own
  habit applied once. Its *lineage*, the people whom it has come through, is their teacher's with
  their own name added. What each of the nine habits does is proved for every pitch and length. Who
  has which habit is only tested.
- **Winning** (`Member.wins` and `is_match`). A tune wins if, and only if, it's Viola's and has the
  same number of notes as the melody, with the same pitches and lengths.
- **Solved mornings** (progress.stet). Saving never takes away a morning's mark. It adds one only to
  the open morning, while the page counts that as won. The mark is a tick only if neither this tab
  nor the newest save has the morning as nudged. That a win gets saved at all is only tested.
- **Being nudged** (`Attempt` and progress.stet). Undo never clears it, and Redo does so only by
  returning to untouched plans. Saving clears it only when the page says that the morning was
  started over, and that it really was is checked on every save. That "Show me" sets it, and that
  tabs share it, are only tested.
- **What a nudge says** (`Nudge.of` and `nudges_keep_their_word`). It says that the plans win, or
  else that one change can, exactly when that's so. When it says that one or two walks can win, that
  many nudges do it. That it finds two walks whenever two can win, and which change it prefers, are
  only tested.
- **Nudges reach a win** (`Nudge.of` and `nudges_always_win`). From any plans and pins, a player who
  takes each nudge, and unpins when asked, wins in no more changes than there are walkers. Each
  changes one unpinned walk, as rule 14 allows. A nudge asks to unpin only someone who's pinned, and
  never if every pinned walk is as in the morning's known solution. It may ask for any other pin,
  even one on a walk that could win: how well it works around pins is only tested. All of this takes
  for granted that the known solution wins with at most one stop a walk, which is tested for all
  nine mornings.
- **Pins** (`Attempt` and progress.stet). Saving never changes a pinned walk unless it also removes
  the pin, even from a tab that missed the pin. That only "Start over" does both at once is checked
  on every save. Pinning or unpinning keeps the plans and the other pins, and doesn't change whether
  the morning is nudged. That the map and the bars refuse, that the right pins are saved, and that a
  pin leaves the saved plans and a playing morning alone, are only tested.
- **Walks** (`Schedule`). Every errand's walk goes from its own doorstep to its shop's, a street
  tile at a time, within the morning. It visits its stops in order, by the shortest ways, and
  chooses between equal ones as rule 9 says. Viola and Coco are at home all morning, and nobody is
  missing or out of order. Which tiles are streets is only tested.
- **Changing a plan** (`Schedule.set_plan`). A walker gets the stops that were asked for and the
  nearest departure that fits, and nobody else is changed. A plan is refused only if no walk at all
  could visit its stops in time, and then nothing changes. The reason that's given is only tested.
- **Adding, moving or removing a stop** (`Grip`). It asks for a plan with the same departure and the
  same other stops, in their order. That a street can take a stop, and where that stop comes among
  the others, are only tested.
- **Sliding a bar** (`Slide` and `Bar.pressed_at`). A held bar goes as far as the pointer has, to
  the nearest minute that fits, for as long as nothing else moves it. Even then it never moves
  against the pointer, or while the pointer rests. A press on the bar leaves it, and one on the
  empty track brings its middle as near as fits. Which of those a press is on, turning pixels into
  minutes, and telling a slide from a scroll are only tested.
- **The tree's branches** (`Family.pupils`). Under each person are all who learned from them, and
  nobody else. Their order, and that each is there once, are only tested.
- **Where it went astray** (diagnosis.stet and relay.stet). The game knows every line of people
  whose habits would make the melody, and no others. If any plans would walk one, the game counts it
  as walkable. That it counts no others is only tested. The culprit is the first person to leave all
  of the walkable lines. If some plans win by a line, every tune along it is on course. Viola's tune
  has a culprit if, and only if, it's wrong, so the verdict always has someone to name.

A map doesn't build unless it has Bruno and Viola, and a shop for everyone but Viola and Coco.

## What's only tested

- Reading maps and tunes, and who has which habit, by examples.
- The reason for a refusal, each tune's label in the family tree, and the count of a tune's faults.
  Each is compared with a plain model, the labels for every possible lineage of all nine mornings.
  Plain models also back up the proofs, for the way between any two streets, and for the families
  that generated plans of up to eight stops lead to.
- That a line which the game counts as walkable has plans that walk it. For every line of all nine
  mornings, it agrees with a model that tries each departure with every choice of up to two stops.
- Each nudge on the way to a win, from all nine untouched mornings and 36 spoiled solutions, is
  compared with a model that tries every change and every pair. So are those from 28 starts with
  pins. test/nudge_speed.mjs times those of morning 9 in Chromium. The slowest of 80 random plans
  took 0.4 seconds, and 2.6 with the processor slowed six times. One pin can mean a second search,
  and the slowest of 60 such plans took 0.6 seconds, and 3.5 when slowed, so a slow phone may take
  over three seconds there. The page waits meanwhile, and dragging does no search.
- That every errand can be run in time, that every morning can be won with the page's own controls,
  by the line that its hint gives, and that none is won to begin with.
- That winning plans which a player has already saved still win (site/src/golden).
- The page: the times, walks, tunes and verdicts that it shows, placing and dragging stops, pausing,
  undo, nudges, pins, saving, and fitting a phone. Two tabs or two fingers keep each other's
  changes, and the keys make the same plans as the pointer, apart from rule 27. After each event of
  each page test, the plans and pins have to be the open morning's saved ones, apart from a drag of
  an unpinned walk that's under way, and the tune that's narrated has to be one that they lead to.
- Rules 25 to 29: drawn swipes and drags, every way of carrying a stop by up to two arrow keys, and
  a second press after each of six buttons that move the page. test/forced_colors.mjs measures the
  contrast of the page's words and shapes in pictures of both high-contrast themes. Touch and those
  themes are emulated, and nobody has tried a real phone.
- The bars' sizes and places (rule 11), for every morning at twelve widths from 320 to 1920 pixels.
- The sound. test/sound.mjs presses the built page's buttons in Chromium, and measures what comes
  out. All ten voices sound the notes that the tree shows, beat by beat, within 30 cents for a
  whistle and 5 for the piano. No song is silent or clips, and one song's melody is checked too.
  Repeated whistles are distinct, muting or a new tune cuts the last one off, a whistle comes from
  its own side of town, and suspended audio wakes. Nobody has judged the sound by ear.

## The code

In site/src, rules/ has the game as plain functions, sound/ turns tunes into Web Audio, and views/
draws the page. The files beside app.stet hold its state. The mornings are in rules/puzzles.stet,
and their solutions, which are spoilers, in rules/solutions.stet. A rule's claims are beside its
code, and the longer proofs are in rules/proofs.

Each morning's lines are worked out as the page is built, so that opening it needs no search. stet
remarks that this constant, `recipes_by_puzzle`, is slow to work out, but it takes under a second.

The page uses Stet's look, icons, tabs, dialog, toasts, tooltips, shortcuts and extra/undo. It
leaves three parts that might have fit:

- **extra/tree_view** draws an outline of rows that fold. The family tree has generations side by
  side, with every tune in view, so that they can be compared.
- **extra/data_table** sorts, filters and selects records. The errands are a few sliders, whose
  order has to stay fixed because it settles ties.
- **extra/zoomable** pans by dragging and by the arrow keys, both of which steer walks on this map.
  A phone's own pinch zoom is left on.
