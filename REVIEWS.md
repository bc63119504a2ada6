# Reviews

## 2027-01-09, at 6028953 (after pins)

Four small bugs, all in the page's controls and layout. I saw no wrong score, no broken promise of a hint, and no pinned leaf move.

I tried the built page in Chromium, with mouse, key and touch events:

- About 23,000 random steps in two tabs, with keys pressed in the middle of drags. They checked that pinned leaves stay still, that the table adds up, that the shown pose is the saved one, and that "Move it" scores what it promised.
- A frozen tab, Back to a page that another tab had changed, full storage, damaged and false saved text, a sorted table across plots, 30 quick sowings, and 30 pinnings while a hint was being looked for.
- Sixteen screen sizes, beside the release from before pins. Pins take no more room at any of them.
- The goals of 150 wild seedlings, through a test. In each, the goal lay between the spiral and the best, which were at least 148 rays apart.

### Bugs, worst first

Each starts with nothing saved. Poses are turn/tilt, and the window is 1280 by 900 unless it says otherwise.

**1. H or W in the middle of a slider's drag moves a second leaf.**

- Input: in First Leaves, drag leaf 1's Turn slider to 180, and keep the button down. Press H, and wait for "Leaf 2 has a better place." Move the mouse one pixel, and let go.
- Right: leaf 1 is at 180/0, and leaf 2 is still at 345/0. README.md says that a hint's step in the middle of a drag finishes the move, and a drag in the picture does end there.
- Seen: leaf 2 jumps from 345/0 to 181/0, and that's saved. W does the same. Undo takes it back. Likewise Escape ("Cancel a drag") and Ctrl+Z put the leaf back only until the mouse next moves, and then the drag goes on and is saved.

**2. A pinned leaf's number and pin can be hidden, and a press there takes another leaf.**

- Input: in Crowded Corner, pin leaf 1, start from the spiral, pin leaf 9, and choose Above. Select leaf 1.
- Right: two pins show. The ticket gives each pinned leaf a pin by its number in all four views, and README.md says that no leaf hides them, and that a press on them selects it.
- Seen: one number and one pin show, both leaf 9's, and a press where leaf 1's should be selects leaf 9. At the end of the ticket's case 6, numbers 3 and 6 are under 12 and 9 in the Garden view, at 390 by 800 and at 1280 by 900.
- One pin is enough for the knobs to do it. At 390 by 800, in Open Bed, pin leaf 1 and select leaf 4. Leaf 4's ↕ knob covers leaf 1's number and most of its pin, and a drag from there tilts leaf 4. At 1280 by 900 it covers the number when leaf 3 is pinned and leaf 5 is selected.

**3. A touch on a slider that's interrupted leaves a move on the screen that isn't saved.**

- Input: at 390 by 800, in First Leaves, drag Turn from 290 to 180 with a finger, and have the browser cancel the touch, as a system gesture does. I sent the cancel through Chromium's debugging protocol. Wait three seconds, and reload.
- Right: the leaf goes back to 290 at once, as it does for an interrupted touch in the picture, or else it stays at 180 and is saved. README.md says that arrangements are saved.
- Seen: the page shows 180° with no finger down, and 290° after the reload.

**4. On a phone that's 320 px wide, the controls don't fit with the picture.**

- Input: open the page at 320 by 568, and scroll the picture to the top.
- Right: README.md says that on an upright phone the picture, "Pin", Turn, Tilt and "Run the day" fit on one screen.
- Seen: they take 613 px, and in Crowded Corner both sliders are off the screen and the end of "Start over" is cut off. They took as much before pins. They fit at 360 by 560.

### Gaps for the owner to decide

- **Undo keeps 1,000 steps,** though README.md says that it lasts until a reload. Each arrow press is a step, and on a slider that's one degree. After "Start over" and 1,001 presses, Undo couldn't bring back the earlier plant.
- **Two tabs that save in the same instant lose one of the saves,** even in different plots. With moves fired by a script in the same millisecond, one was lost in 10 tries of 10, and none was when they were 10 ms apart. A player is unlikely to manage that.
- **Saved text that's cut short loses every plot's progress without a word.** README.md says that the page starts afresh. The old text stays in the browser as `progress.unread`, but nothing offers it.
- **A record whose stars can't be read is dropped,** poses and all, as with `"stars":9`, though stars are never believed anyway. It takes a hand edit.
- **The table's Blocked column is nearly all out of view** in Crowded Corner at 360 by 640 and 1024 by 768, until it's scrolled sideways. The table was as wide before pins.
