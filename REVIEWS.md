# Reviews

## 2027-01-09, at 6028953 (after pins)

Four small bugs, all in the page's controls and layout. I saw no wrong score, no broken promise of a hint, and no pinned leaf move.

I tried the built page in Chromium, with mouse, key and touch events:

- About 23,000 random steps in two tabs, with keys pressed in the middle of drags. They checked that pinned leaves stay still, that the table adds up, that the shown pose is the saved one, and that "Move it" scores what it promised.
- A frozen tab, Back to a page that another tab had changed, full storage, damaged and false saved text, a sorted table across plots, 30 quick sowings, and 30 pinnings while a hint was being looked for.
- Sixteen screen sizes, beside the release from before pins. Pins take no more room at any of them.
- The goals of 150 wild seedlings, through a test. In each, the goal lay between the spiral and the best, which were at least 148 rays apart.

### Bugs, worst first

Each starts with nothing saved. Poses are turn/tilt, and the window is 1280 by 900 unless it says otherwise.

**1. H or W in the middle of a slider's drag moves a second leaf.**

- Input: in First Leaves, drag leaf 1's Turn slider to 180, and keep the button down. Press H, and wait for "Leaf 2 has a better place." Move the mouse one pixel, and let go.
- Right: leaf 1 is at 180/0, and leaf 2 is still at 345/0. README.md says that a hint's step in the middle of a drag finishes the move, and a drag in the picture does end there.
- Seen: leaf 2 jumps from 345/0 to 181/0, and that's saved. W does the same. Undo takes it back. Likewise Escape ("Cancel a drag") and Ctrl+Z put the leaf back only until the mouse next moves, and then the drag goes on and is saved.

**2. A pinned leaf's number and pin can be hidden, and a press there takes another leaf.**

- Input: in Crowded Corner, pin leaf 1, start from the spiral, pin leaf 9, and choose Above. Select leaf 1.
- Right: two pins show. The ticket gives each pinned leaf a pin by its number in all four views, and README.md says that no leaf hides them, and that a press on them selects it.
- Seen: one number and one pin show, both leaf 9's, and a press where leaf 1's should be selects leaf 9. At the end of the ticket's case 6, numbers 3 and 6 are under 12 and 9 in the Garden view, at 390 by 800 and at 1280 by 900.
- One pin is enough for the knobs to do it. At 390 by 800, in Open Bed, pin leaf 1 and select leaf 4. Leaf 4's ↕ knob covers leaf 1's number and most of its pin, and a drag from there tilts leaf 4. At 1280 by 900 it covers the number when leaf 3 is pinned and leaf 5 is selected.

**3. A touch on a slider that's interrupted leaves a move on the screen that isn't saved.**

- Input: at 390 by 800, in First Leaves, drag Turn from 290 to 180 with a finger, and have the browser cancel the touch, as a system gesture does. I sent the cancel through Chromium's debugging protocol. Wait three seconds, and reload.
- Right: the leaf goes back to 290 at once, as it does for an interrupted touch in the picture, or else it stays at 180 and is saved. README.md says that arrangements are saved.
- Seen: the page shows 180° with no finger down, and 290° after the reload.

**4. On a phone that's 320 px wide, the controls don't fit with the picture.**

- Input: open the page at 320 by 568, and scroll the picture to the top.
- Right: README.md says that on an upright phone the picture, "Pin", Turn, Tilt and "Run the day" fit on one screen.
- Seen: they take 613 px, and in Crowded Corner both sliders are off the screen and the end of "Start over" is cut off. They took as much before pins. They fit at 360 by 560.

### Gaps for the owner to decide

- **Undo keeps 1,000 steps,** though README.md says that it lasts until a reload. Each arrow press is a step, and on a slider that's one degree. After "Start over" and 1,001 presses, Undo couldn't bring back the earlier plant.
- **Two tabs that save in the same instant lose one of the saves,** even in different plots. With moves fired by a script in the same millisecond, one was lost in 10 tries of 10, and none was when they were 10 ms apart. A player is unlikely to manage that.
- **Saved text that's cut short loses every plot's progress without a word.** README.md says that the page starts afresh. The old text stays in the browser as `progress.unread`, but nothing offers it.
- **A record whose stars can't be read is dropped,** poses and all, as with `"stars":9`, though stars are never believed anyway. It takes a hand edit.
- **The table's Blocked column is nearly all out of view** in Crowded Corner at 360 by 640 and 1024 by 768, until it's scrolled sideways. The table was as wide before pins.

## 2027-01-09, at 512baf9 (a second look, at the same code)

Two more small bugs, both in the controls. I saw no wrong score, goal or hint. I didn't try the four bugs above again.

I tried the built page in Chromium. Phones were emulated, and touches were sent through its debugging protocol.

- A ray tracer outside Stet, which copies the shapes and the rays' grid, but works out the sun and the crossings in another way. It matched every leaf's Caught, Stolen and Blocked exactly for 120 plants, in the seven plots and eight wild ones. Those included leaves that are stacked, crossed or fully tilted, and each plot's spiral and best.
- Hints, followed from an untouched plant until none helped, in all eight plots. All 116, of which 7 were trades, were the best that the tracer could find, and each spiral was the best of its 84 starts.
- Sun's eye against the tracer, at every hour in eight plots with fences or neighbors. It never showed a part of a leaf that they shade.
- Double clicks, a held Enter, the order of Tab, the focus in a sorted table through a day, drags that end outside the picture, and where the ↕ knob lands at five screen sizes.
- Blocked storage, storage that another tab clears, a search script that fails to load, going offline, a processor six times slower, and dark mode. Sixty rounds of moves, days and hints showed no leak.

### Bugs, worst first

Each starts with nothing saved, in First Leaves. Poses are turn/tilt.

**1. On a phone, a swipe to scroll the page moves a leaf if it starts on a slider.**

- Input: at 390 by 800, run a day. Put a finger on the middle of the Turn slider's track, away from its thumb, and swipe 180 px straight up to reach the table.
- Right: the page scrolls, and leaf 1 stays at 290/0. The player only scrolled, and the picture doesn't scroll, so the controls under it are where a thumb has to go.
- Seen: the page scrolls, and leaf 1 jumps to 180/0. The day's figures go out of date, and the move is saved, so it's still there after a reload. Tilt does the same, and a hint for another leaf ends without a word. A bare slider in Chromium also jumps, but here that changes saved work.

**2. In the Close view, a leaf's knobs can leave the picture.**

- Input: at 1280 by 900, choose Close, set leaf 1's Turn to 340, drag its ↕ knob 120 px down, and let go.
- Right: the knob is still there to drag back up. README.md and the help say to tilt a leaf by it, and only a pin should hide it.
- Seen: the leaf is at 340/-45, and both knobs are out of sight below the picture, as they are from 25° down. Leaf 4's ↕ knob goes off the top at 150/45. At 390 by 800, leaf 1's is under the "Above" button at 30/-45. The sliders and the keys still work.

### Gaps for the owner to decide

- **A phone on its side is hard to play on.** At 667 by 300 the picture can fill the screen's height, and a swipe on it doesn't scroll, which leaves 11 px of page at each side. The knobs are 14 px wide there. At 844 by 390 the buttons cover the ↕ knob for some poses in all four views, and cover the sun in Above at 11:00.
- **Sun's eye shows less light than a fence lets through.** The boards' drawn edges narrow the gaps. In an untouched The Alley at 7:00, they cover 18 of the 53 rays' dots.
- **High contrast loses some of the figures.** With forced colors, the plant's hourly bars, the bars toward each star and the tints' scale are blank, and the selected row's name is dark on dark.
- **The letter keys do nothing on a Russian layout.** I tried W and Ctrl+Z.
- **A slow double tap on "Start from this spiral" can start over,** since that button takes its place. It did with 450 ms between taps, and not with 300 ms. With the browser's text at 24 px, the end of "Start over" is also cut off at 390 by 800.
- **If the search's script stalls, and doesn't fail, there's no goal,** and so no day can be run. The page was still waiting after 20 seconds.
- **If a mouse button's release never reaches the page, the leaf follows the bare pointer,** and the move isn't saved meanwhile. I left the release out by script, and don't know that a player can.
