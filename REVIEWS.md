# Reviews

## 2027-01-08, of a088e8c

Tiles are (column, row), from (0, 0) at the top left. Each case starts with no saved progress, and
whoever isn't named leaves at 7:00 with no stops. All were seen in the built page, in Chromium.
Touch was emulated, with no real phone, and the sound wasn't checked.

### Bugs, worst first

1. **Scrolling a phone changes a walk, and saves it.**
   - Input: morning 1, on a touch screen of 360 by 740, with Pip at 7:03, which wins. Put a finger
     on Pip's bar, near its left end, and swipe straight up to scroll the page.
   - Right: the page scrolls, and Pip stays at 7:03. Nothing was slid along the bar. The bars are
     nearly as wide as the screen, so a thumb that scrolls through the errands will land on them.
   - Seen: the page scrolls, and Pip now leaves at 7:00, so the plans no longer win. From the bar's
     right end, he goes to 7:05. Nothing is said. Undo brings him back, but not after a reload.
2. **A bar jumps the wrong way unless it's held by its middle.**
   - Input: morning 1, with Pip at 7:03. With the mouse, take hold of his bar near its right end,
     over 7:12, and drag it one minute to the left.
   - Right: he leaves at 7:02. README.md says that a bar slides, and the whole bar is the handle.
   - Seen: it jumps right, to 7:05. A slip of one pixel does the same. Held over 7:04 and dragged a
     minute to the right, it goes left, to 7:00. On a phone, a tap at either end moves it that far.
3. **Undoing a pin, or changing one in another tab, can stop a morning that's playing.**
   - Input: morning 1, with Pip at 7:03. Pin Bruno. With the mouse, drag Pip's bar by its middle to
     7:04 and back to 7:03, and let go. Press "Play the morning", and then "Undo". Or, in place of
     "Undo", unpin Bruno in a second tab.
   - Right: Bruno is unpinned and the morning plays on, by rule 21. It does without that drag.
   - Seen: the morning stops, and its button says "Play the morning", so it can't be resumed.

### For the owner to decide

- **A nudge can ask to unpin a walk that's right** (rule 24 names this gap). In morning 8, give Sam
  a stop at (4, 1) and pin him. Nudge says "No nudge can find a win with these pins. Try unpinning
  Sam’s walk." Yet that walk wins, with a stop at (2, 3) for Bruno and at (11, 4) for Pip, Flora at
  7:02 and Lena at 7:04. By the model below, that befalls 14 of 153 sampled walks from winning plans
  in mornings 7 to 9, and none of 219 in mornings 2 to 6.
- **It can name the wrong pin.** In morning 7, have Zara leave at 7:01 with a stop at (0, 1), and
  pin her and Pip. Nudge asks for Pip's pin, and once that's gone, for Zara's. Unpinning Zara alone
  is enough for it to go on.
- **A slow phone can miss rule 15's three seconds** (README.md names this gap). Morning 9, untouched
  but for Flora's pin, took 3.4 seconds with the processor slowed six times.
- **A save that can't be read loses every tick, and nothing is said** (rule 12). That goes for one
  that's cut short, as well as for a field of the wrong type. The old text is kept in the browser's
  storage, but the page offers no way back to it.
- **In a short laptop window, "Show me" can leave its mark off the screen.** The ticket asked only
  about phones. At 1280 by 600 in morning 9, have Bruno at 7:05 by (3, 3), Flora at 7:05, Otto at
  7:03, Sam at 7:06 by (7, 1), and Lena at 7:03 by (7, 5). Otto's stop, "where it’s marked", is
  wholly above the top of the window.
- **On a phone, a swipe that starts on a street adds a stop,** and doesn't scroll. In morning 1, a
  swipe up from (8, 5) sends Bruno by (8, 2). That follows from dragging a new stop, but the map is
  as wide as the screen.

### Tried, with nothing wrong

- About 1,850 random steps over all nine mornings, by mouse and keys: slides, stops, pins, Undo,
  Redo, "Start over", plays, reloads and 154 nudges. After each, the times, pins, who hears whom and
  the save were compared with a separate model, as were wins and the nudges for one or two walks.
  Two slides ended a minute off. In the one that was replayed, the window's scroll bar came and went
  during the drag, and moved the bar from under the pointer. Nothing else differed.
- "Show me" in all nine mornings, on six screens under 992 pixels wide, upright and sideways.
- Earning a tick after a nudge, through "Start over", Undo and a second tab. Going back to a page
  after another tab had pinned a walk.
- Storage that's full or blocked, where play goes on, and the page says that it can't save (looked
  for when blocked). Saves with impossible departures and stops, or the same pin twice.
- That the stories agree with the lines of people who make each melody.

## 2027-01-08, of 24cceef

A second review of the same code, which looked where the first didn't. That one's three bugs are
still open, and aren't repeated. Tiles and cases are as above. All were seen in the built page, in
Chromium. Touch, high contrast and the text size were emulated, and nobody listened to the sound.

### Bugs, worst first

1. **Picking a stop up with Space, and putting it down again, deletes it.**
   - Input: morning 2, with a stop at (5, 2) for Bruno, and Flora at 7:03 by (9, 3), which wins.
     With Bruno chosen and the focus on the map, press Right three times and Down, to reach his
     flag. Press Space. The caption says "Space puts the stop down, and Escape puts it back." Press
     Space again.
   - Right: the stop stays at (5, 2). "How to play" says "Space picks a stop up, and puts it down
     again", and gives removing a stop to Enter.
   - Seen: the stop is gone, that's saved, and the plans no longer win. Nothing is said. Undo brings
     it back. A stop that's carried straight off the street and put down is deleted too, as with
     Pip's at (8, 5) in morning 1, by Space, Down, Space.
2. **On a phone, a double tap on "Show me" changes Bruno's walk, and loses the suggestion.**
   - Input: morning 8, untouched, on a touch screen of 360 by 740. Press "Nudge", and then tap the
     middle of "Show me" twice, a fifth of a second apart.
   - Right: Sam's suggested walk is shown, and no plan changes until "Use it" (rule 17).
   - Seen: the page jumps, and the second tap lands on Bruno's row. He now leaves at 7:07, and
     that's saved. The suggestion is gone, and the morning is nudged all the same. In morning 3 he
     goes to 7:02, and in morning 5 to 7:08. What the second tap hits depends on the screen. At 740
     by 360, "Use it" comes under the finger.
3. **In a high-contrast theme, every walker's bar is invisible.**
   - Input: morning 1, with forced colors on, as Windows' contrast themes set them. Light or dark.
   - Right: the bars show, as the clock's slider does. The page's first instruction is "Slide a bar",
     and morning 1 is about nothing else.
   - Seen: the bars, their tracks and the clock's hand on them are blank. The chosen walker's name
     and habit are blank too, so Bruno's row reads only "the baker".
4. **Rule 11 fails beside a scroll bar, or with large text.** This one is slight.
   - Input: a desktop window with an ordinary scroll bar, 700 pixels high. Open morning 9 at 544
     pixels wide, and morning 1 at 320. Or set the browser's text to "Large" (20 pixels), and open
     morning 1 on a screen of 360.
   - Right: from 320 pixels up, a minute is at least 12 pixels wide, and nothing scrolls sideways.
   - Seen: a minute is 11.4 pixels at 544, and still under 12 at 553. At 320 the page scrolls 5
     pixels sideways. With large text, it's 388 pixels wide on the screen of 360.

### For the owner to decide

- **"On course" can send a player down a line that no plans can win** (rule 8 names this gap). In
  morning 9, have Bruno leave at 7:06, and give Otto a stop at (1, 5). After playing, Otto and Coco
  are "On course", and the verdict is "It was on course, but needed to pass through someone else
  first." Yet no win begins with Bruno and then Otto. A separate search of all street walks found
  two lines that count as walkable and can't be won. One is Bruno, Otto, Coco, Wanda, Lena, Flora
  in morning 9, and the other is Bruno, Lena, Pip, Flora, Sam in morning 8.
- **Looking at another morning forgets Undo.** In morning 9, with any plans, press "Start over",
  open morning 8, and come back. Undo is disabled, so the plans are gone for good. "Start over" asks
  nothing first, and is next to Redo. README.md mentions forgetting only for another tab's changes.
- **Dragging a flag straight off the street removes it,** as a click would. In morning 1, drag Pip's
  flag from (8, 5) into the water below. A test asks for a slip to count as a click, but a flag
  that has crossed another street on its way is kept.
- **On a phone, refusals pile up over the controls.** At 360 by 740 in morning 1, tap (11, 1) three
  times. Three copies of the refusal cover "Play the morning" for about five seconds. Five copies
  of a pinned walk's warning reach the map.
- **"Resume" repeats every tune of the minute.** With the known solution of morning 6, pause while
  Otto whistles at 7:00. On resuming, "Bruno steps out, whistling" again.

### Tried, with nothing wrong

- 180 plans over all nine mornings, with up to four stops a walk. Every tune and label in the family
  tree agreed with a separate model. After "Start over" and Undo, each slider was at its own time.
  The slowest of 20 nudges in morning 9 took 0.3 seconds.
- Morning 9's win in real time, with live Web Audio: the order of the captions and of the notes, and
  that muting silences the song. Wins in mornings 1, 3 and 8 while pausing, muting, pinning, asking
  for nudges and pressing tunes at random. Each got its tick.
- Shortcuts with the focus on nothing, on a bar, after its button was disabled, and under "How to
  play", where they rightly do nothing.
- A stop let go outside the map, a finger that drags one flag across another, and a pinch.
- Going back to the page with the browser's page cache off, after another tab opened another
  morning. The old sliders' values weren't put into the new plans.
- Two tabs saving 5 to 500 milliseconds apart kept both changes. At the same instant one was lost,
  as README.md says, but no player could do that.
- Dark mode, and hints, a nudge, the banner and "How to play" on a phone 320 pixels wide.
