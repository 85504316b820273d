# Whistled Across Town

This is a musical puzzle in nine mornings, on a web page that synthesizes all of its sound. Bruno
the baker leaves home whistling six notes, and each neighbor who overhears him gets them wrong in
their own way. Plan everyone's errands so that the tune reaches Viola's window as the melody that
she wants, and she'll play you the rest of the song.

It's written in Stet, whose pages are experimental, and it has only been tried in Chromium.

## Start it, and win a morning

1. Run this in the project's folder, and open the address that it prints.

       stet run --watch

2. A first visit opens morning 1, "One Note Too Many". Bruno's tune is a note too long, and Pip
   always drops the last one, but Pip leaves too early to hear it.
3. Under "Errands", drag Pip's bar to the right until his times are "7:03 to 7:13".
4. Press "Play the morning". Pip hears Bruno, and Viola hears Pip. She says "That’s the one!" and
   plays "Mary Had a Little Lamb", and morning 1 gets a tick.

## How to play

Viola and Coco the parrot stay at home. Everyone else has an errand, and is called a *walker*.

- **Slide a walker's bar** to change when they leave home.
- **Choose a walker and click a street** to send them by it. Drag a flag to move that stop, or click
  it to remove it. The keys can do the same (rule 10).
- **Pin a walk that's right,** so that no stray click or nudge changes it.
- **Wind the clock** to see where everyone will be, and **play the morning** to hear what happens.
- **Press a tune in the family tree** to hear it again. The tree marks where the melody went astray.
- **Ask for a hint** to learn who's needed, or **a nudge** to learn whose walk to change, and how.

## The rules

### Hearing and winning

1. A person learns only from someone within earshot, which is the whistler's tile and the eight
   around it. Houses and water don't block it. The nearest of several whistlers is heard, and a tie
   goes to the one who's higher in the errands.
2. Everyone keeps the first tune that they hear, and all but Viola whistle it from the next minute.
   Walkers hear and whistle only while they're out.
3. A learned tune is exactly the heard one, with the learner's habit applied once. Zara rounds half
   of an odd length up, so three beats become two and one stays one. Flora and Coco count in steps
   of the C major scale, and Flora keeps the first note.
4. Viola's tune wins only if every pitch and every length matches her melody.

### Walks

5. Every walker has to run their errand by the morning's end, along the streets at a tile a minute.
   A walk that would end late leaves earlier, and one that's longer than the morning is refused.
6. A walk visits its stops in order, and takes the shortest way to each. Where equally short ways
   part, it prefers a step right, then left, then down, then up. That decides who meets whom, so
   changing it could spoil a saved winning plan.

### The family tree

7. A tune's *lineage* is the people whom it has come through. It's "On course" when its lineage
   begins some line of people, from Bruno to Viola, that makes the melody and can be walked.
   - A line can be walked if some allowed plans bring each in turn within earshot of the one before.
     Walkers must be outdoors to meet, and each meeting is at least a minute after the last.
   - That ignores the player's present plans, and whether somebody would hear another tune first. So
     it doesn't promise a win, though a hint does.
8. The *culprit* is the first person whose tune isn't on course. If their lineage begins lines that
   make the melody, and none can be walked, their card says "No way through". On Viola's line, the
   verdict then says that others could mend the tune, but that no walks would get it to her. Those
   who learn nothing are apart from the tree, under "Out of earshot".

### Changing a walk

9. A held bar moves as far as the pointer has, wherever it's held, to the nearest minute that fits,
   and never moves against the pointer. If a key, Undo or another tab moves it meanwhile, it goes on
   from there. A click or tap on the bar only chooses the walker. One on the empty track brings the
   bar's middle there, or as near as fits, and a drag from there takes it on.
10. On the map, the arrow keys move a cursor, Enter adds or removes a stop, and Space picks one up.
    Either key puts a held stop down, on the last street that it was over. Putting it down where it
    was picked up changes nothing, and leaves no step to undo. But carrying it onto another street
    meanwhile takes away a nudge and stops a morning that's playing, as any drag does.
11. Scrolling the page never changes a walk. A swipe that scrolls from a bar or its track chooses
    nobody, leaves no step to undo, and disturbs neither a nudge nor a morning that's playing. So a
    finger does nothing there until it lifts, or has gone over 15 pixels sideways, and more sideways
    than up or down. From then on it can't scroll. On the map, one finger drags a stop and doesn't
    scroll, and a stop that the mouse is dragging stays under it if the wheel is turned.
12. A slide, pinning, unpinning and using a nudge are each one step to undo. Undo goes back up to
    200 steps, and opening another morning forgets them.

### Pins

13. No walk changes while it's pinned, even in a tab that hasn't yet heard of the pin. A pinned
    walker can be chosen, but their bar doesn't slide, and trying to add, move or remove a stop only
    says that the walk is pinned. Only walkers can be pinned.
14. Pinning or unpinning changes no walk, no tune and no mark. It doesn't make the morning nudged or
    disturb one that's playing, and nor does undoing it, redoing it, or doing it in another tab. A
    bar that another finger holds is kept where it has got to, and a stop that's held is put back.
15. "Start over" removes the pins along with the plans, and undoing it brings both back.

### Nudges

16. A *change* gives one unpinned walker any departure that fits, with their present stops, no
    stops, or just one stop. A nudge looks no further than that, so it misses a win that needs two
    new stops on one walk, and it never unpins anyone itself. A win by any line counts.
17. A nudge says the first of these that's true. The same plans and pins always get the same nudge,
    within three seconds on an ordinary computer.
    - **The plans win.**
    - **One change can win,** or else **changes to two walkers can.** It picks from every change
      that's part of such a win. It prefers keeping the stops, then no stops, then one stop. Next it
      prefers the walker who's higher in the errands, then the departure nearest their present one,
      the earlier of two, then the topmost stop, then the leftmost.
    - **There's a way to go yet,** if the morning's one known solution wins with the pinned walks
      put into it, or does after one or two changes. The nudge heads for that win, which may not be
      the nearest, and starts with the highest walker whose walk differs from it.
    - **A pin is in the way.** It says "No nudge can find a win with these pins. Try unpinning Pip’s
      walk.", and has nothing to show. It names a pinned walker who could win by one change, or else
      the highest whose walk differs from the known solution. A win with those pins may still exist.
18. From any plans, using one nudge after another reaches winning plans, in no more nudges than the
    morning has walkers. Where a nudge asks for a walk to be unpinned, the player has to do that
    first, and it isn't counted. When a nudge says that one or two walks can win, that many nudges
    do it.
19. A nudge changes no plan until "Use it", and then only the named walker's, exactly as shown. It
    never reveals an unheard tune. It goes away when the plans or the pins change or the morning is
    started over, in any tab, or when another morning opens.
20. "Show me" makes the morning *nudged*, and only "Start over" clears that. Undoing "Start over"
    brings it back, and redoing it clears it again. But plans that Undo left while nudged are still
    nudged when Redo returns to them, even just after a "Start over".

### Marks and saves

21. A morning is marked solved only by winning it, and stays solved. A win while it isn't nudged
    earns a tick, which is never lost. A win while it's nudged earns a different mark, which a tick
    replaces.
22. The browser keeps each morning's own plans and pins, and whether it's solved or nudged. Older
    saves open with no pins. If a save is damaged, as when it's edited by hand so that a field has
    the wrong type, the game starts afresh, and even the marks are lost.
23. Tabs share the save. When one changes a morning's plans or pins, or starts it over, another that
    has it open follows, and forgets its steps to undo. If two tabs save within a few milliseconds,
    one's change may be lost.

### The screen

24. On any screen from 320 pixels up, a minute on a bar is at least 12 pixels wide, the same minute
    lines up on all of the bars, and the page doesn't scroll sideways. On a phone, which is anything
    under 544 pixels, each bar has a row to itself, under the name. This rule is for the usual text
    size, and a width that leaves out any scroll bar.
25. Coco and Viola have rows in the errands too, with the walkers' mark for when and from whom they
    learn. The win's banner covers none of the map. Where the errands are below the map, as on a
    phone, "Show me" puts its sentence and "Use it" right under the map, and brings all three into
    view.
26. With forced colors, light or dark, the bars, their tracks and the clock's hand have edges in the
    theme's colors. The chosen walker's name and a pressed pin are in its highlight, and a suggested
    bar is dashed.
27. When a button moves the page, a second tap or click within half a second, and within 24 pixels
    on the screen, does nothing. That goes for any button that's no longer under the pointer,
    whether the page scrolled, shifted or took the button away. Quick presses on a button that's
    still there all count, as do later taps, taps elsewhere and the keys.

## What's proved

The proofs hold for any map and any plans, and share three gaps.

- It isn't proved that the code always finishes, or never panics.
- It's only tested that the pointer and the keys ask for the right things, and that the page gives
  the proved code the right morning, plans and pins, and shows and keeps its answers.
- They cover each change to a save that can be read. Getting it into the browser's storage and back
  is only tested, and rules 22 and 23 say what can be lost.

This is what they prove.

- **People learn as rules 1 to 3 say** (`Family.of` and `Habit.apply`), starting from Bruno's tune,
  and nobody misses a whistle that they could have heard sooner. That covers each tune's lineage,
  and all nine habits for every pitch and length. Who has which habit is only tested.
- **A tune wins if, and only if, it's Viola's and matches** note for note (`Member.wins`).
- **Every walk takes the way that rule 6 gives,** a street tile at a time from doorstep to doorstep,
  within the morning (`Schedule`). Viola and Coco stay at home, and nobody is missing or out of
  order. Which tiles are streets is only tested.
- **Under each person in the tree are just those who learned from them** (`Family.pupils`). Their
  order, and that each is there once, are only tested.
- **The game knows exactly which lines would make the melody,** and counts one as walkable if any
  plans would walk it (diagnosis.stet and relay.stet). That it counts no others is only tested. The
  culprit is the first to leave all of the walkable lines, and Viola's tune has one if, and only if,
  it's wrong. If some plans win by a line, every tune along it is on course.
- **A walker gets the stops that were asked for,** and the nearest departure that fits, and nobody
  else is changed (`Schedule.set_plan`). A plan is refused only if no walk at all could visit its
  stops in time, and then nothing changes. The reason that's given is only tested.
- **Adding, moving or removing a stop asks for the same departure and other stops,** in their order
  (`Grip`). That a street can take a stop, and where it comes among the others, are only tested.
- **A press or a slide takes a bar where rule 9 says,** while nothing else moves it (`Slide` and
  `Bar.pressed_at`). Even then it never moves against the pointer, or while that rests. Whether a
  press is on the bar, turning pixels into minutes, and telling a slide from a scroll are only
  tested.
- **Saving never changes a pinned walk unless it also removes the pin,** even from a tab that missed
  the pin (`Attempt` and progress.stet). That only "Start over" does both is checked on every save.
  Pinning or unpinning keeps the plans, the other pins and whether the morning is nudged. That the
  map and the bars refuse, that the right pins are saved, and that a pin leaves the saved plans and
  a playing morning alone, are only tested.
- **A nudge says that the plans win, or else that one change can, exactly when that's so**
  (`Nudge.of`). That it finds two walks whenever two can win, and which change it prefers, are only
  tested.
- **Nudges keep rule 18 from any plans and pins,** by changes that rule 16 allows
  (`nudges_always_win` and `nudges_keep_their_word`). That takes for granted that the known solution
  wins with at most one stop a walk, which is tested for all nine mornings. A nudge asks to unpin
  only someone who's pinned, and never if every pinned walk is the known solution's. Otherwise it
  may name even a walk that could win, and how well it works around pins is only tested.
- **Undo never clears being nudged,** and Redo does so only by returning to untouched plans
  (`Attempt` and progress.stet). Saving clears it only when the page says that the morning was
  started over, which is checked on every save. That "Show me" sets it, and that tabs share it, are
  only tested.
- **Saving never takes away a mark** (progress.stet). It adds one only to the open morning, while
  the page counts that as won, and a tick only if neither this tab nor the newest save has the
  morning as nudged. That a win gets saved at all is only tested.

A map doesn't build unless it has Bruno and Viola, and a shop for every walker.

## What's only tested

- **Examples check the reading of maps and tunes.** In each morning, every errand can be run in
  time, the untouched plans don't win, and the page's own controls can win by the hint's line.
  Winning plans that a player has already saved still win (site/src/golden).
- **Plain models check the answers.** They cover refusals, the count of a tune's faults, the label
  of every possible lineage, the way between any two streets, and the families from generated plans
  of up to eight stops. Every line is compared with a model that tries each departure with up to two
  stops. Nudges are compared, all the way to a win, with one that tries every change and every pair,
  from the nine untouched mornings, 36 spoiled solutions and 28 starts with pins.
- **test/nudge_speed.mjs times nudges** in morning 9. The slowest of 80 random plans took 0.4
  seconds, and 2.6 with the processor slowed six times. One pin can mean a second search, and the
  slowest of 60 such plans took 0.6 and 3.5, so a slow phone may take over three seconds. The page
  waits meanwhile, and dragging does no search.
- **Page tests play the game and read back what it shows.** Two tabs or two fingers keep each
  other's changes, and the keys make the same plans as the pointer, apart from rule 10. After each
  event, the plans and pins have to be the saved ones, apart from a drag of an unpinned walk, and
  the tune that's narrated has to be one that they lead to.
- **Gestures are tried in many forms.** The tests make random swipes and drags, carry a stop every
  way that up to two arrow keys can, and press twice on each of six buttons that move the page.
  Touch is emulated, and nobody has tried a real phone.
- **The screen is measured.** The bars are checked in every morning at twelve widths, from 320 to
  1920 pixels. test/forced_colors.mjs checks the contrast of words and shapes in pictures of both
  high-contrast themes, which are emulated.
- **test/sound.mjs measures the built page's sound.** All ten voices sound the notes that the tree
  shows, beat by beat, within 30 cents for a whistle and 5 for the piano. No song is silent or
  clips, and one song's melody is checked too. Repeated whistles are distinct, muting or a new tune
  cuts the last one off, a whistle comes from its own side of town, and suspended audio wakes.
  Nobody has judged the sound by ear.

## The code

    stet prove --thorough             # proves the claims
    stet test --thorough --scripts    # runs the tests, some of them in Chromium
    stet release                      # writes the site to site/dist

SPEC.md is the owner's brief. In site/src, rules/ has the game as plain functions, sound/ turns
tunes into Web Audio, and views/ draws the page. The files beside app.stet hold its state. The
mornings are in rules/puzzles.stet, and their solutions, which are spoilers, are in
rules/solutions.stet. Claims and tests are beside their code, and the longer proofs are in
rules/proofs. The page tests share the helpers in player.tests, and the scripts in test/ share
test/chromium.mjs.

Each morning's lines are worked out as the page is built, so that opening it needs no search. stet
remarks that this constant, `recipes_by_puzzle`, is slow to work out, but it takes under a second.

The page uses Stet's look, icons, tabs, dialog, toasts, tooltips, shortcuts and extra/undo. It
leaves three parts that might have fit.

- **extra/tree_view** draws an outline of rows that fold. The family tree has generations side by
  side, with every tune in view, so that they can be compared.
- **extra/data_table** sorts, filters and selects records. The errands are a few sliders, whose
  order has to stay fixed because it settles ties.
- **extra/zoomable** pans by dragging and by the arrow keys, both of which steer walks on this map.
  A phone's own pinch zoom is left on.
