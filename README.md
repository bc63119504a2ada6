# Leaves Around a Stem

This is a puzzle about a young sunflower whose leaves shade each other. You turn and tilt them so that the plant catches as much light as it can while the sun crosses, and try to beat the same plant with its leaves in a regular spiral. There are seven plots, the later ones with fences and taller neighbors, and a wild patch that grows a new puzzle whenever you like.

## Starting it

The game is a web page of HTML and SVG, written in Stet. Run this in the project's folder, and open http://127.0.0.1:8080.

    stet run --watch

Stet's pages are experimental, and this one has only been tried in Chromium.

## A first round

The page opens on First Leaves, whose four leaves are huddled on one side of the stem.

1. Press "Run the day". The plant scores **3,546**, which is a point for each ray that it caught. Each leaf is tinted by its light, and the table shows what it lost to the others.
2. Press "Hint". The page says "Leaf 2 has a better place. The plant could catch 4,103 rays."
3. Press "Show me" to see that place, and then "Move it".
4. Press "Run the day" again. The plant now scores **4,103**.

Now go on by yourself. You earn one star for beating the spiral's 4,270, two for reaching the goal of 4,442, and three for matching the page's best of 4,527.

- Drag a leaf to turn it around the stem, and drag its ↕ knob to tilt it. The sliders and the keys do the same, and the ? button lists the keys.
- Press "Pin" to keep a leaf where it is.
- Move the sun with the slider under the picture. Each dot on a leaf is a ray that it catches at that hour.
- Drag the ground, or press Q or E, to walk around the plant in the Garden and Close views.
- Press "Spiral" or "Page's best" to look at those plants. You can start from the spiral.

Your arrangements, your best days and the help that you've had are saved in the browser.

## What's proved

The claims are in site/src/rules and site/src/picture/area.stet. They hold for every plot and arrangement, whenever the code returns an answer. They're about the game's rules, and not about the page that uses them.

- **Each hour has the right sun.** It's scored with the rays of that hour and the plot's season. They're tried against every leaf in its own pose, every fence's boards, every neighbor's leaves and flower, and nothing else. No ray crosses one surface twice.
- **A ray feeds only the first leaf.** Given where it crosses each surface, it ends at the nearest, and a leaf scores exactly the rays that end on it. A dead heat goes to the leaf that's listed first, and to a leaf before a fence or a neighbor.
- **The scores add up.** The leaves' scores sum to the plant's, for an hour, for part of a day and for a whole one. A day's scores are the sums of its eleven hours' scores. The running score never passes the day's, and equals it at evening.
- **No ray goes missing.** A leaf's caught, stolen and blocked rays add up to those that were headed for it. A stolen ray is put down to the leaf that it ends on.
- **The goal is real.** The spiral and the page's best are scored under the plot's own sun, as your plant is. The spiral has one tilt, and is within half a degree of steps of 137.5°. The goal is two thirds of the way from its score to the best, and never above that. Stars are given at just those marks.
- **A hint keeps its promise.** It moves one leaf or trades two, a new one names no pinned leaf, and a day then scores exactly what it promised. That it beats your plant is checked on every call.
- **A hint ends when it should.** It stays open just while the plot and the other leaves are unchanged, your plant catches less than was promised, and no pin is in its way.
- **Arranging leaves spares the pinned ones.** Each pinned leaf keeps its pose, and each free one gets what was asked. Pinning or unpinning a leaf changes no other's pin.
- **A place that's found for the knobs is clear.** Given the rectangles, it's wholly in the picture and overlaps nothing that's in the way. Knobs that are clear already don't move.

The rest are about the progress that the page tries to save. Nothing is added to it for a wild seedling that another tab has dug up, and otherwise these hold.

- **Your best day is kept.** A day becomes the best unless the saved best really scores at least as much. Scoring a best day again keeps its poses and help, and gives it its true total and stars. A best day or an arrangement counts just when it has a pose for each leaf.
- **Help is kept.** New help is added to the plot's, up to the largest Int, and no move, day or scoring clears any. A new best day gets just the help that's saved then, and later help doesn't change it.
- **A tab doesn't replace work that it hasn't seen.** Any other move is saved, and sowing digs up only the seedling that the player chose.
- **Plots are kept apart.** No move, day, help, scoring or sowing in one changes another's arrangement, best day or help.
- **One bad value spoils no other plot.** Once the saved text has been taken apart, every arrangement, best day and plot's help that can be read is kept. The wild patch's go if its seed can't be read.

## What's only tested

- **The geometry** is the sun's path, the rays' spacing, the shapes, the order of a seedling's leaves, and where rays cross them. Hourly scores are compared with a slow model that follows each ray, and the drawn shadows with the rays that are stopped.
- **The searches** are tested for finding good arrangements and the spiral's best start. That a hint is the best move or trade, that ties go as they should, and that none helps when the page says so are compared with a slow model that runs a day for each.
- **Undo, Redo and pins** are compared with plain models, in random play in two tabs. That also checks that nothing moves a leaf that stays pinned.
- **Drags and scrolling** are tried with each kind of interruption, on a knob and a slider, by mouse and by finger. Touches are emulated, and a coasting page is only imitated.
- **The picture** is tested for its tints, for nothing hiding the sun, and for the nearest leaf being the one that shows. So is measuring the knobs' room, and finding the nearest clear place whenever there is one.
- **Storage** is tested for writing progress, sharing it between tabs, and taking damaged text apart.
- **The page** is tested for using each rule at the right time, giving it the right facts and showing its answer, and for its layout, keys and focus.
- **That nothing panics** is only tested. Indexes, sums and the number of poses are checked at run time wherever they aren't proved.

## The rules

### What must always hold

1. A sampled ray of sunlight feeds only the first leaf that it meets. A fence or a neighbor that it meets sooner stops it.
2. The leaves' whole-number scores add up exactly to the plant's score.
3. Each plot's goal comes from an arrangement that the page has found, and has scored under the same sun.
4. While a leaf is pinned, its turn and tilt never change.
5. Whenever a hint is shown, "Move it" raises the plant's total, and a day then scores exactly what the hint promised.
6. A best day never shows less help than had been taken when it started.
7. A slider's drag moves only the leaf that it began on, and only until that drag ends.
8. Scrolling the page never changes your plant.

### Light and goals

- The sun is that of 40° north. It's sampled on the hour from 7:00 to 17:00, as a grid of parallel rays about 7 mm apart, or further when it's low. A ray counts on either side of a leaf.
- Leaves are flat, tilt up to 45° either way, and may pass through each other. In a dead heat the lower leaf gets the ray, and any leaf beats a fence or a neighbor. Stems, stalks and the seedling's bud stop no light.
- A leaf's tint goes by its light for its size. Gold is what it would catch lying flat in the open.
- The spiral steps by 137.5°, to the nearest degree, and is the best of 84 starting turns and tilts for the plot.
- The page searches when a plot is opened, in steps of 15°, so its best can be beaten, even by a hint. The goal is two thirds of the way from the spiral's score to that best, rounded up.

### Drags and Undo

Each plot has its own Undo, which lasts until the page is reloaded. A leaf's drag ends in the same ways on a slider as in the picture, and the pointer then moves no leaf until it's pressed again.

- Letting go finishes the move, as one step of Undo. So does selecting a leaf, pinning, an arrow key, a hint's step, a day, "Start over", Undo, Redo, or showing another plant or plot. Whatever finished it then goes ahead, so Undo takes back that drag, but a hint's step does nothing more if the move has ended the hint.
- Escape or an interrupted touch puts the leaf back, and is no step of Undo.
- While one pointer is dragging, another can't start a drag in the picture or on Turn or Tilt.
- A finger on any slider does nothing until it lifts or slides along it. A swipe that scrolls changes nothing, and nor does a touch that only stops a coasting page. Scrolling with a leaf or a knob held is no part of that drag.

### Pins

"Pin", or P, pins or unpins the selected leaf, and any number may be pinned. It's off while a day plays or another plant is shown, and other plants show no pins.

- A pinned leaf can be selected, but its sliders are off, its knobs are hidden, and drags and arrow keys don't move it.
- "Start over", "Start from this spiral" and "Go back to it" set only the free leaves. If that moves nothing, it's no step of Undo.
- Each pinning or unpinning is one step of Undo, so Undo unpins a leaf before it takes back an earlier move of it.
- Each plot has its own pins, which aren't saved or shared between tabs. They go at a reload or when the seedling is dug up. They don't make sowing ask first, or a day's figures out of date.
- A pinned leaf has a pin by its number in all four views, and in its row of the table, where a screen reader says so too. Its number and pin are drawn over the leaves, and a press on them selects it. Where pinned numbers overlap, the selected leaf's is on top, and a press takes the one that shows.

### Hints and help

A hint is the one free leaf and pose that give the highest day's total, with the other leaves as they are, among the turns and tilts that are multiples of 15°. Ties go to the lowest leaf, then the smallest turn, then the lowest tilt. If no such move raises the total, it's the two free leaves that do best by trading poses, and ties go to the lowest first leaf, then the lowest second. If no trade helps either, the page says "No single move or trade helps. Try a fresh start." It adds "Pinned leaves weren't tried." if there are any.

A hint has three steps, on one button that keeps the focus. H presses whichever is offered.

1. "Hint" selects the leaf, or the lower of two, and says what the plant could catch, but not where.
2. "Show me" gives each new pose in words, and as a dashed outline in all four views. Outlines catch no light, cast no shadow and take no press.
3. "Move it" puts the leaves there as one step of Undo, and ends the hint. It runs no day.

You can look for the place yourself.

- A hint stays while only its own leaves move, and through a day. A finished move that catches at least what it promised ends it with "You found it.", even if that was an Undo or a Redo.
- It ends silently when another leaf moves, even in a drag that's canceled, when the plot is left or dug up, and at a reload. It also does when one of its own leaves is pinned anywhere but where the hint would put it, even by Undo or Redo. No other pinning ends it.
- "You found it." and "No single move or trade helps." stay until a leaf moves, the plot changes or you ask again. The second also goes when a leaf that wasn't tried is unpinned.
- While a day plays or another plant is shown, a hint is hidden and its steps are off.
- The page doesn't freeze while it looks, which should take about a second at most. A press meanwhile does nothing, a change of pins makes it look again, and a move or a change of plot drops the hint uncounted.

Help is counted for each plot.

- A hint counts once its first step has been seen. The first look at Page's best asks "Look at the answer?", and counts too. Its total always shows, and the spiral is free.
- Only digging up the wild seedling clears its help, and that asks first if there's any.
- A best day keeps the help that had been taken when it started, and an equal day doesn't replace it. It reads "Your best is 4,103, with 1 hint.", or "Your best is 4,527, after seeing the answer." whatever the hints.

### Saving

- A day counts as soon as it starts, so a reload can't lose it. The tab that plays it shows the new best and its stars only once the day ends or is left, and doesn't offer "Go back to it" meanwhile.
- Only a best day's poses and help are believed. The poses are scored again when its plot is opened, and whenever another tab changes it after that, and their true total and stars replace the saved ones. The open plot's stars wait for its goal, and a plot that hasn't been opened shows those that were saved.
- An arrangement or a best day without a pose for each leaf isn't shown, has no stars, and is replaced by the next move or day.
- A value that can't be read is dropped, and the rest are kept. The wild patch's arrangement, best day and help go with its seed. If the text isn't a JSON object at all, as when it's cut short, the page starts afresh.
- Progress from before there were hints opens with no help.
- If storage is full, the page says so.

### Other tabs

Tabs share what's saved, so their hints add up.

- When another tab moves a plot's leaves or digs up its seedling, this tab drops its drag and its pins there for good, and its Undo there is off. A hint takes that move as it would your own.
- If that tab puts the leaves back before you take another step there, Undo comes back too, unless one of its steps was ever a pinning.
- A tab that has missed another's moves in a plot drops its own next move there, and shows theirs.
- Once another tab has dug up the wild seedling, no move, day or help is saved for it, and "Dig it up" does nothing. If its answer was showing, you're back at your own plant.

### The screen

- Wherever the seedling's leaves overlap, every view shows the one that's nearest the eye, with its own tint and dots, and a press there takes it.
- No fence or neighbor hides the sun. It's drawn on the picture's rim, so it's the shadows that show what's in its way.
- The knobs sit just beyond the selected leaf's tip, unless they'd leave the picture or meet its buttons, the tints' scale, or a pinned number or pin. They then take the nearest clear place. A picture too small to have one, which no upright phone or computer has, leaves them by the tip.
- The table shows what each leaf caught, and what it lost to other leaves and to its surroundings. Where it has to scroll, it says how many rows are out of view, and brings the selected leaf's into view whenever a plot is opened or a leaf is selected.
- A control that loses the focus to a day, or a slider that loses it to a pin, has it again afterward, unless you've put it elsewhere. A click on "Skip to evening" doesn't move it.
- The page is laid out for windows at least 360 px wide, where every column of the table shows whole. On an upright phone, the picture, "Pin", Turn, Tilt and "Run the day" fit on one screen, and the bar keeps the open plot's name in view. At 390 by 800 a hint fits with them, and the page scrolls as far as it takes to show a hint's words.

## Limits

- Undo keeps the last 1,000 steps in each plot.
- A phone on its side has very small knobs.
- In the Close view, a low leaf's number can lie under the picture's buttons.
- In Sun's eye, a fence's drawn edges can cover some lit dots.
- A stalk or a length of stem can be painted on the wrong side of a leaf.
- If two tabs save in the same instant, one's change can be lost.
- A release from before there were hints drops all saved help the next time that it saves, whether it's in a tab that was left open or has been rolled back to. The owner has accepted that.
- If a release changes a plot or its goal, an open tab of the old release and one of the new each keep scoring that plot's best day again, until one is reloaded.

## The code

    stet test       # runs the tests, some of which need Chromium
    stet prove      # proves the claims
    stet release    # writes the site to site/dist

| In site/src | What it has |
|-|-|
| rules/ | Leaves, sun, rays, scores, plots, the search, pins, Undo, hints and saved progress, with no vars or views |
| picture/ | The camera, the order of painting, shadows, tints and the places of numbers and knobs, also as plain functions |
| state/ | The page's vars, and the moves that change them |
| views/ | The markup, and whatever has to measure it or make sense of its events |
| helpers.tests | The plants, steps and readings that the tests share |

To follow a move, start in state/. A drag in gesture.stet poses a leaf in draft.stet. Settling that makes it a step in history.stet, which saves it, and garden.stet reads it back. `Trail.fate` in rules/trail.stet says when Undo and pins survive another tab's move.

The spec functions, and the tests' own cameras, models and place for the knobs, repeat some of the code on purpose. Keep them apart from what they check.

The page uses Stet's look, icons, dialog, tooltips, shortcuts, extra/data_table and extra/undo. It leaves out three parts that might have fit.

- It doesn't use extra/zoomable, since a drag in the picture has to turn a leaf or walk around the plant, and not pan.
- It doesn't use widgets/tabs, since the chosen plot and plant change the whole page, and not one panel.
- It doesn't use widgets/toasts, since a day's verdict has to stay in view while you work on the next.
