# Reviews

## 2027-01-08, of a088e8c

Tiles are (column, row), from (0, 0) at the top left. Each case starts with no saved progress, and
whoever isn't named leaves at 7:00 with no stops. All were seen in the built page, in Chromium.
Touch was emulated, with no real phone, and the sound wasn't checked.

### Bugs, worst first

1. **Scrolling a phone changes a walk, and saves it.**
   - Input: morning 1, on a touch screen of 360 by 740, with Pip at 7:03, which wins. Put a finger
     on Pip's bar, near its left end, and swipe straight up to scroll the page.
   - Right: the page scrolls, and Pip stays at 7:03. Nothing was slid along the bar. The bars are
     nearly as wide as the screen, so a thumb that scrolls through the errands will land on them.
   - Seen: the page scrolls, and Pip now leaves at 7:00, so the plans no longer win. From the bar's
     right end, he goes to 7:05. Nothing is said. Undo brings him back, but not after a reload.
2. **A bar jumps the wrong way unless it's held by its middle.**
   - Input: morning 1, with Pip at 7:03. With the mouse, take hold of his bar near its right end,
     over 7:12, and drag it one minute to the left.
   - Right: he leaves at 7:02. README.md says that a bar slides, and the whole bar is the handle.
   - Seen: it jumps right, to 7:05. A slip of one pixel does the same. Held over 7:04 and dragged a
     minute to the right, it goes left, to 7:00. On a phone, a tap at either end moves it that far.
3. **Undoing a pin, or changing one in another tab, can stop a morning that's playing.**
   - Input: morning 1, with Pip at 7:03. Pin Bruno. With the mouse, drag Pip's bar by its middle to
     7:04 and back to 7:03, and let go. Press "Play the morning", and then "Undo". Or, in place of
     "Undo", unpin Bruno in a second tab.
   - Right: Bruno is unpinned and the morning plays on, by rule 21. It does without that drag.
   - Seen: the morning stops, and its button says "Play the morning", so it can't be resumed.

### For the owner to decide

- **A nudge can ask to unpin a walk that's right** (rule 24 names this gap). In morning 8, give Sam
  a stop at (4, 1) and pin him. Nudge says "No nudge can find a win with these pins. Try unpinning
  Sam’s walk." Yet that walk wins, with a stop at (2, 3) for Bruno and at (11, 4) for Pip, Flora at
  7:02 and Lena at 7:04. By the model below, that befalls 14 of 153 sampled walks from winning plans
  in mornings 7 to 9, and none of 219 in mornings 2 to 6.
- **It can name the wrong pin.** In morning 7, have Zara leave at 7:01 with a stop at (0, 1), and
  pin her and Pip. Nudge asks for Pip's pin, and once that's gone, for Zara's. Unpinning Zara alone
  is enough for it to go on.
- **A slow phone can miss rule 15's three seconds** (README.md names this gap). Morning 9, untouched
  but for Flora's pin, took 3.4 seconds with the processor slowed six times.
- **A save that can't be read loses every tick, and nothing is said** (rule 12). That goes for one
  that's cut short, as well as for a field of the wrong type. The old text is kept in the browser's
  storage, but the page offers no way back to it.
- **In a short laptop window, "Show me" can leave its mark off the screen.** The ticket asked only
  about phones. At 1280 by 600 in morning 9, have Bruno at 7:05 by (3, 3), Flora at 7:05, Otto at
  7:03, Sam at 7:06 by (7, 1), and Lena at 7:03 by (7, 5). Otto's stop, "where it’s marked", is
  wholly above the top of the window.
- **On a phone, a swipe that starts on a street adds a stop,** and doesn't scroll. In morning 1, a
  swipe up from (8, 5) sends Bruno by (8, 2). That follows from dragging a new stop, but the map is
  as wide as the screen.

### Tried, with nothing wrong

- About 1,850 random steps over all nine mornings, by mouse and keys: slides, stops, pins, Undo,
  Redo, "Start over", plays, reloads and 154 nudges. After each, the times, pins, who hears whom and
  the save were compared with a separate model, as were wins and the nudges for one or two walks.
  Two slides ended a minute off. In the one that was replayed, the window's scroll bar came and went
  during the drag, and moved the bar from under the pointer. Nothing else differed.
- "Show me" in all nine mornings, on six screens under 992 pixels wide, upright and sideways.
- Earning a tick after a nudge, through "Start over", Undo and a second tab. Going back to a page
  after another tab had pinned a walk.
- Storage that's full or blocked, where play goes on, and the page says that it can't save (looked
  for when blocked). Saves with impossible departures and stops, or the same pin twice.
- That the stories agree with the lines of people who make each melody.
