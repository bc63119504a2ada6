# Leaves Around a Stem

A puzzle about a young sunflower. Turn and tilt its leaves so that they steal as little light from each other as they can, and then run a day. Each leaf is tinted by the light that it caught, and the total is compared with the same plant's in a regular spiral. There are seven plots, the later ones with fences and taller neighbors, and a wild patch that grows a new puzzle whenever you like.

It's a web page of HTML and SVG, written in Stet. Stet's pages are experimental, and this one has only been tried in Chromium.

    stet run --watch    # serves it at http://127.0.0.1:8080
    stet test           # runs the tests, some of which need Chromium
    stet prove          # proves the claims
    stet release        # writes the site to site/dist

## How to play

- **Drag a leaf** to turn it around the stem, and drag its ↕ knob to tilt it. The sliders and the keys do the same, and the ? button lists the keys.
- **Pin a leaf** that's in a good place, with "Pin" or P, and it stays there until you unpin it.
- **Walk around the plant** by dragging the ground, or with Q and E, in the Garden and Close views.
- **Move the sun** with the slider under the picture. Each dot on a leaf is a ray that it catches at that hour.
- **Run the day.** The table then shows what each leaf caught, and what it lost to other leaves and to its surroundings. Where it has to scroll, it says how many rows are out of view, and brings the selected leaf's into view whenever a plot is opened or a leaf is selected.
- **Earn stars** by beating the spiral, reaching the goal, and matching the best arrangement that the page found. You can look at both of those plants, and start from the spiral.
- **Ask for a hint** with its button or H. It starts from your own plant, and your best day says what help it had.

A control that had the focus when a day started has it again when the day ends or is skipped, unless you've put it elsewhere. A click on "Skip to evening" doesn't move it.

The page is laid out for windows that are at least 360 px wide. In those, every column of the table shows whole, without scrolling sideways. On an upright phone, the picture, "Pin", Turn, Tilt and "Run the day" fit on one screen, and the bar keeps the open plot's name in view.

Your arrangements, your best days and the help that you've had are saved in the browser.

## The rules

1. A sampled ray of sunlight feeds only the first leaf that it meets. A fence or a neighbor that it meets sooner stops it.
2. The leaves' whole-number scores add up exactly to the plant's score.
3. Each plot's goal comes from an arrangement that the page has found, and has scored under the same sun.

The brief left the rest open, so these are this page's own choices.

- The sun is that of 40° north. It's sampled on the hour from 7:00 to 17:00, as a grid of parallel rays about 7 mm apart, or further when it's low. A ray is worth one point, on either side of a leaf.
- Leaves are flat, tilt up to 45° either way, and may pass through each other. In a dead heat, the leaf that's lower on the stem gets the ray, and any leaf beats a fence or a neighbor. Stems, stalks and the seedling's bud stop no light.
- Wherever the seedling's leaves overlap, every view shows the one that's nearest the eye there, with its own tint and dots, and a press there takes it.
- No fence or neighbor hides the sun. It's drawn on the picture's rim and not in its place, so it's the shadows that show what's in its way.
- A leaf's tint goes by its light for its size. Gold is what it would catch lying flat in the open.
- The spiral steps by 137.5°, to the nearest degree, with one tilt for all its leaves. It's the best of 84 starting turns and tilts for the plot.
- The page searches when a plot is opened, in steps of 15°, so its best can be beaten. The goal is two thirds of the way from the spiral's score to that best, rounded up.
- A day counts as soon as it starts, so a reload can't lose it. The tab that plays it shows the new best, and the new stars in the bar, only once the day ends or is left. "Go back to it" isn't offered while a day plays.
- Only a saved record's poses and help are believed. The poses are scored again when its plot is opened, and whenever another tab changes it after that. Their true total and stars replace the saved ones, whether higher or lower. The open plot's stars wait for its goal, and a plot that hasn't been opened shows those that were saved.
- A saved arrangement or record counts only if it has a pose for each of its seedling's leaves. Otherwise it isn't shown, has no stars, and is replaced by the next move or day.
- A saved value that can't be read is dropped, and the rest are kept. The wild patch's arrangement, record and help go with its seed. If the text isn't a JSON object at all, the page starts afresh.
- A move or a day on a wild seedling isn't saved if another tab has dug that seedling up. "Dig it up" then does nothing.
- Each plot has its own Undo, which lasts until the page is reloaded, and no longer. It's off once another tab has moved that plot's leaves or dug it up.
- A tab that has missed another's moves in a plot drops its own next move there, and shows theirs.

## Drags and scrolling

Two rules always hold.

1. A slider's drag moves only the leaf that it began on, and only until that drag ends.
2. Scrolling the page never changes your plant.

**A leaf's drag ends in the same ways on a slider as in the picture.** After that, the pointer moves no leaf until it's pressed again.

- Escape or an interrupted touch puts the leaf back, and is no step of Undo. Another tab's move in that plot drops the drag too, for good.
- Letting go finishes the move, as one step of Undo. So does selecting a leaf, pinning, an arrow key, a hint's step, a day, "Start over", Undo, Redo, or showing another plant or plot. So Undo in the middle of a drag takes back that drag, and Redo then restores it.
- While one pointer is dragging, another can't start a drag in the picture or on Turn or Tilt.

**A finger on a slider does nothing until it lifts or slides along it.** That goes for Turn, Tilt and the hour.

- A swipe that scrolls changes no pose, figure, hint or step of Undo. Nor does a touch that only stops a coasting page.
- Scrolling with a leaf or a knob held, as by the wheel, is no part of that drag.

**The knobs sit just beyond the selected leaf's tip,** unless they'd then leave the picture or meet its buttons, the tints' scale, or a pinned leaf's number or pin. In that case they take the nearest place that's clear. A picture too small to have one, which no upright phone or computer has, leaves them by the tip.

## Pins

Two rules always hold.

1. While a leaf is pinned, its turn and tilt never change.
2. A player who never pins a leaf gets the same game as before there were pins.

**"Pin", or P, pins or unpins the selected leaf.** Any number may be pinned.

- A pinned leaf has a small pin by its number in all four views, and in its row of the table, where a screen reader says so too. Its number and pin are drawn over the other leaves, so that none hides them, and a press on them selects it. The knobs keep clear of them.
- There may be no room for all the pinned numbers, so one can cover another. The selected leaf's is then on top, and a press takes the one that shows.
- Pinning is off while a day plays or another plant is shown, and other plants show no pins.
- A pinned leaf can still be selected. Its sliders are off, its knobs are hidden, and drags and arrow keys don't move it. A slider that had the focus has it again once it's back on, unless you've put it elsewhere.
- Whatever else arranges leaves, such as "Start over", "Start from this spiral" or "Go back to it", sets only the free ones. If that moves nothing, it's no step of Undo.
- Each pinning or unpinning is one step of Undo, so Undo unpins a leaf before it takes back an earlier move of it. Pinning in the middle of a drag finishes that move first.
- Each plot has its own pins. They aren't saved, and other tabs don't see them. They go at a reload, when another tab moves that plot's leaves, and when the seedling is dug up. Neither they nor their Undo come back if that tab puts the leaves back. Pins alone don't make sowing ask first.
- A pinned leaf catches light and casts shade as before. Pins change no score, star or goal, and don't make a day's figures out of date.

**Hints work around pins,** since "Move it" has to keep its promise and can't move a pinned leaf.

- A hint moves or trades only free leaves. If none of those helps, the page adds "Pinned leaves weren't tried.", and unpinning one of them takes the message away.
- A hint ends silently when one of its own leaves is pinned anywhere but where the hint would put it, even by Undo or Redo. Any other pinning or unpinning leaves it as it is, and "You found it." too.
- If the pins change while the page is looking for a hint, it looks again.

## Hints and help

Two rules always hold.

1. Whenever a hint is shown, "Move it" raises the plant's total, and a day then scores exactly what the hint promised.
2. A best day never shows less help than had been taken when it started.

**The hint** is the one free leaf and pose that give the highest day's total, with the other leaves as they are, among the turns and tilts that are multiples of 15°. Ties go to the lowest leaf, then the smallest turn, then the lowest tilt. If no such move raises the total, it's the two free leaves that do best by trading poses, and ties go to the lowest first leaf, then the lowest second. If no trade raises it either, the page says "No single move or trade helps. Try a fresh start." Scores, stars, goals and the page's best don't change, even where a hint beats them.

**It has three steps,** on one button that keeps the focus. H presses whichever is offered.

1. "Hint" selects the leaf, or the lower of two, and says what the plant could catch, but not where.
2. "Show me" adds each new turn and tilt in words, and a dashed outline in all four views. Outlines catch no light, cast no shadow and take no press.
3. "Move it" puts the leaves there as one step of Undo, and ends the hint. It runs no day.

**You can try for yourself.**

- A hint stays while only its own leaves move, and through a day. A finished move that catches at least what it promised ends it with "You found it.", even if that move was an Undo, a Redo or another tab's. A step that's pressed in the middle of a drag finishes the move first, and does nothing more if that ends the hint.
- "You found it." and "No single move or trade helps." stay until a leaf moves, the plot changes or you ask again.
- It ends silently when another leaf moves, by any means or in another tab and even in a drag that's canceled, when the plot is left or dug up, and at a reload.
- While a day plays or another plant is shown, it's hidden and its steps are off.
- The page doesn't freeze while it looks, which should take about a second at most with twelve leaves. If any leaf moves or the plot changes meanwhile, the hint is dropped, and isn't counted. A press meanwhile does nothing. A hint that's ready during a day, or while another plant is shown, waits to be seen before it's counted.
- At 390 by 800, a hint fits on one screen with the picture, "Pin", Turn, Tilt and "Run the day". The page scrolls as far as it takes to show a hint's words.

**Help is counted.**

- Each plot saves how many hints have reached step 1, and whether you've seen Page's best. Hints in two tabs add up. Progress from before there were hints opens with no help.
- The first look at Page's best in a plot asks "Look at the answer?" Its total always shows, and the spiral is free. If another tab digs up the seedling whose answer is showing, you're back at your own plant.
- Undo, Start over and reloads take nothing back. Only digging up the wild seedling clears its help, and that asks first if there's any.
- A best day keeps the help that had been taken when it started, even when it's scored again. Later help, or an equal day, doesn't change that. It reads "Your best is 4,103, with 1 hint.", or "Your best is 4,527, after seeing the answer." whatever the hints.

## Limits

- Undo keeps the last 1,000 steps in each plot.
- A phone on its side has very small knobs.
- In the Close view, a low leaf's number can lie under the picture's buttons.
- In Sun's eye, a fence's drawn edges can cover some lit dots.

## What's proved

These hold for every plot and arrangement, whenever the code returns an answer. The claims are in site/src/rules, and the knobs' in site/src/picture.

They're about the game's rules, and not the page. That the page uses each rule at the right time, gives it the right facts and shows its answer is only tested. So is writing to the browser's storage, so "saved" below means put into the progress that the page then tries to write. If storage is full, the page says so. If two tabs write in the same instant, one's change can be lost.

**Light and scores**

- **The right sun, on the whole plot** (day.stet, plot.stet, beam.stet). Each hour is scored with the rays of that hour and the plot's season. They're tried against every leaf in its own pose, every fence's boards, and every neighbor's leaves and flower, and against nothing else. No ray crosses one surface twice. Where the sun and those shapes are, and finding the places where rays cross them, is only tested.
- **First leaf only** (light.stet, day.stet). Given those crossings, each ray ends at its nearest one, and nowhere if it has none. A leaf scores exactly the rays that end on it, so no ray feeds two. A dead heat goes to the leaf that's listed first, and to a leaf before a fence or a neighbor. That a seedling lists its leaves from the lowest up is only tested.
- **The scores add up** (light.stet, day.stet). The leaves' scores sum to the plant's, for an hour, for part of a day and for a whole one. A day's scores are the sums of its eleven hours', leaf by leaf. While a day plays, its running score is the sum of the hours so far. That's never above the day's score, and equals it at evening.
- **No ray goes missing** (day.stet). Over a day, a leaf's caught, stolen and blocked rays add up to those that were headed for it. A ray counts as stolen by the other leaf that it ends on, and the rest of those lost count as blocked.
- **The goal is real** (challenge.stet, spiral.stet). The spiral and the page's best are scored under the plot's own sun, by the same rules as your plant. The spiral's leaves have one tilt, and each is within half a degree of where steps of 137.5° from the lowest would put it. The goal is two thirds of the way from the spiral's score to the best, and never above the best. Stars are given at just those marks.

**Hints and pins**

- **A hint keeps its promise** (hint.stet). It moves one leaf or trades two, and a day then scores exactly what it promised. A new hint names no pinned leaf. That it beats your plant is checked on every call. That it's the best move or trade, that ties go as they should, and that none helps when the page says so is only tested.
- **A hint ends when it should** (hint.stet). It stays open just as long as the plot and the other leaves are as they were, your plant catches less than was promised, and no leaf is pinned away from where the hint would put it. So following an open hint gains light, and no pin is in its way.
- **Arranging leaves spares the pinned ones** (pins.stet). Whatever plant is asked for, each pinned leaf keeps its turn and tilt, and each free one gets what was asked. Pinning or unpinning a leaf changes no other's pin. That Undo, Redo and other tabs never move a leaf that stays pinned, and that a player with no pins gets the same game as before, is only tested.

**The knobs** (area.stet)

- **A place that's found for them is clear.** Given rectangles for the knobs, the picture and what's in the way, the place is wholly in the picture and overlaps none of the rest. If they're clear already, they don't move. Measuring those rectangles, that a place is found whenever there is one, and that it's the nearest, is only tested.

**Saved progress** (progress.stet)

A move, a day or help isn't saved for a wild seedling that another tab has dug up. Otherwise:

- **Your best day is kept.** A day becomes the plot's best unless the saved best really scores at least as much, whatever total was saved with it. A best day that's scored again keeps its poses and its help, and gets its true total and stars. A saved best day or arrangement counts if, and only if, it has a pose for each leaf.
- **Help is kept.** New help is added to what's saved for its plot, and only digging up the wild seedling clears any. A new best day gets just the help that's saved then, and later help doesn't change it. A count of hints stops at the largest Int, which only a hand edit could reach.
- **A tab doesn't replace work that it hasn't seen.** A move is saved unless it would replace an arrangement that the player hadn't seen. Sowing digs up only the seedling that the player chose.
- **Plots are kept apart.** A move, a day, help, scoring again or sowing in one plot never changes another's arrangement, best day or help.
- **One bad value spoils no other plot.** As long as the saved text can be taken apart into its values, every arrangement, best day and plot's help that can be read by itself is kept. The wild patch's go if its seed can't be read. Taking the text apart is only tested, and text that's cut short loses everything.

## What's only tested

- The geometry: the sun's path, the rays' spacing, the shapes of leaves, fences and neighbors, and where rays cross them. Hourly scores are compared with a slow model that follows each ray by itself, and the drawn shadows with the rays that are stopped.
- That a hint is the best move or trade. It's compared with a slow model that runs a whole day for each one.
- Pins on the page. Random play in two tabs is compared with a plain model of pins and Undo, and checks that no pinned leaf moves and that hints keep their promises.
- The rules for drags and scrolling. Each kind of interruption is tried on a knob and a slider, by mouse and by finger, and swipes start from every control. Touches are emulated, and a coasting page is only imitated.
- That the search finds good arrangements, and that the spiral gets its best start. The page's best isn't known to be the best there is.
- The tints, that nothing hides the sun, and that the nearest leaf is the one that shows. Only blades count for that, so a stalk or a length of stem can be painted on the wrong side of a leaf.
- That nothing panics. Indexes, sums and the number of poses are checked at run time wherever they aren't proved.
- The page itself: that it gives the rules the open plot, its poses and the hour, that it shows their figures and draws those poses, and its dragging, sliders, layout, keys, pins, hints, focus, scrolling, undo, saving and sharing between tabs.

## The code

| In site/src | What it has |
|-|-|
| rules/ | Leaves, sun, rays, scores, plots, the search, pins, hints and saved progress, with no vars or views |
| picture/ | The camera, the order of painting and its holes, shadows, tints and room for the knobs, also as plain functions |
| state/ | The page's vars, and the moves that change them |
| views/ | The markup, and the scrolling and knobs that have to measure it |

Before a release changes a plot or its goal, note that an open tab of the old release and one of the new would each keep scoring that plot's record again, until one is reloaded. A release from before there were hints drops all saved help the next time that it saves, whether it's in a tab that was left open or has been rolled back to. The owner has accepted that limit.

It uses Stet's look, icons, dialog, tooltips, shortcuts, extra/data_table and extra/undo. It leaves out three parts that might have fit:

- extra/zoomable, since a drag in the picture has to turn a leaf or walk around the plant, and not pan.
- widgets/tabs, since the plot and the plant that are chosen change the whole page, and not one panel.
- widgets/toasts, since a day's verdict has to stay in view while you work on the next.
