# Leaves Around a Stem

A puzzle about a young sunflower. Turn and tilt its leaves so that they steal as little light from each other as they can, and then run a day. Each leaf is tinted by the light that it caught, and the total is compared with the same plant's in a regular spiral. There are seven plots, the later ones with fences and taller neighbors, and a wild patch that grows a new puzzle whenever you like.

It's a web page of HTML and SVG, written in Stet. Stet's pages are experimental, and this one has only been tried in Chromium.

    stet run --watch    # serves it at http://127.0.0.1:8080
    stet test           # runs the tests, some of which need Chromium
    stet prove          # proves the claims
    stet release        # writes the site to site/dist

## How to play

- **Drag a leaf** to turn it around the stem, and drag its ↕ knob to tilt it. The sliders and the keys do the same, and the ? button lists the keys.
- **Move the sun** with the slider under the picture. Each dot on a leaf is a ray that it catches at that hour.
- **Run the day.** The table then shows what each leaf caught, and what it lost to other leaves and to its surroundings.
- **Earn stars** by beating the spiral, reaching the goal, and matching the best arrangement that the page found. You can look at both of those plants, and start from the spiral.

Your arrangements and best days are saved in the browser.

## The rules

1. A sampled ray of sunlight feeds only the first leaf that it meets. A fence or a neighbor that it meets sooner stops it.
2. The leaves' whole-number scores add up exactly to the plant's score.
3. Each plot's goal comes from an arrangement that the page has found, and has scored under the same sun.

The brief left the rest open, so these are this page's own choices.

- The sun is that of 40° north. It's sampled on the hour from 7:00 to 17:00, as a grid of parallel rays about 7 mm apart, or further when it's low. A ray is worth one point, on either side of a leaf.
- Leaves are flat, tilt up to 45° either way, and may pass through each other. In a dead heat, the leaf that's lower on the stem gets the ray. Stems, stalks and the seedling's bud stop no light.
- A leaf's tint goes by its light for its size. Gold is what it would catch lying flat in the open.
- The spiral steps by 137.5°, to the nearest degree, with one tilt for all its leaves. It's the best of 84 starting turns and tilts for the plot.
- The page searches when a plot is opened, in steps of 15°, so its best can be beaten. The goal is two thirds of the way from the spiral's score to that best, rounded up.

## What's proved

These hold for every plot and arrangement, whenever the code returns an answer. The claims are in site/src/rules.

- **First leaf only** (light.stet). Given the places where rays cross surfaces, each ray ends at its nearest crossing, and nowhere if it has none. A leaf scores exactly the rays that end on it. Finding those crossings is only tested.
- **The scores add up** (light.stet, day.stet). The leaves' scores sum to the plant's, for an hour, for part of a day and for a whole one. A day's scores are the sums of its eleven hours', leaf by leaf.
- **The goal is real** (challenge.stet). The spiral's and the best arrangement's scores are what that plot's sun gives them, hour by hour, by the function that scores the player. The spiral steps by 137° or 138°, at one tilt. The goal is two thirds of the way between the two, and never above the best. Stars are given at just those marks.
- **A worse day never replaces a plot's record** (progress.stet).

## What's only tested

- The geometry: the sun's path, the leaves' shapes, and where rays cross them. Hourly scores are compared with a slow model that follows each ray by itself, and the drawn shadows with the rays that are stopped.
- That the search finds good arrangements. Its best isn't known to be the best there is.
- The stolen and blocked counts, the tints, and the rule for a dead heat.
- The page itself: that it shows these figures and draws these poses, and its dragging, keys, undo and saving. Saved records are trusted, and aren't scored again.

SVG paints one whole leaf over another, so where two cut through each other the picture is a little wrong. The score isn't affected.

## The code

| In site/src | What it has |
|-|-|
| rules/ | Leaves, sun, rays, scores, plots and the search, with no vars or views |
| picture/ | The camera, the order of painting, shadows and tints, also as plain functions |
| state/ | The page's vars, and the moves that change them |
| views/ | The markup |

It uses Stet's look, icons, dialog, tooltips, shortcuts, extra/data_table and extra/undo. It leaves out three parts that might have fit:

- extra/zoomable, since a drag in the picture has to turn a leaf or walk around the plant, and not pan.
- widgets/tabs, since the plot and the plant that are chosen change the whole page, and not one panel.
- widgets/toasts, since a day's verdict has to stay in view while you work on the next.
