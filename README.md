# Slime Mold Lace

A pet slime mold, in a web page. Feed it through paper stencils, and its pulsing veins grow into lace.

1. **Cut a stencil.** Draw on the paper, or start from a pattern. Folding it repeats each cut.
2. **Sift** oat flour through it, and **set the mold** on the dish.
3. **Tend it.** Add crumbs, shine a lamp that it dislikes, cut it with a knife, or dry a piece to wake another day.
4. **Open the album.** Each midnight's lace is pressed there, over the faint trails of earlier meals, and can be saved as a picture.

It works with a mouse, a finger or the keyboard, and the page's care notes list the keys. The dish and the album are kept in the browser.

It's written in Stet, whose pages are experimental, and has only been tried in Chromium.

    stet run --watch    # serves the page
    stet prove          # proves the claims
    stet test           # runs the tests, for which the page needs Chromium
    stet release        # writes the site to site/dist

## The rules that it keeps

| Rule | What's proved | What's only tested |
|-|-|-|
| Every crumb is on the dish or counted as eaten. | The crumbs served always equal those on the dish plus those eaten. Each one that's eaten becomes food in the living mold that it lay on. | That the page shows those numbers. |
| Food travels only along connected veins. | When the mold streams, grows or draws back, no food enters or leaves any part of the dish whose edge no vein crosses. A vein only ever joins living mold. | That streaming evens out a piece's food. |
| A severed piece lives on its own reserves. | In a pulse, a piece that has no crumbs and doesn't rejoin the rest loses exactly its own upkeep, and nothing else comes or goes. Drying a piece and waking it neither make nor lose food. | That the knife severs every vein that it crosses, and that the cut lasts until it heals. |
| The mold prefers fresh ground when the food is equal. | A spot that's choosing where to grow takes an old trail only if that offers more food than all the fresh ground that's open to it. If any open ground offers more food than it has, it does choose a way. | Working out how much food each place offers, laying and fading the trails, and that the mold grows the way that was chosen. |
| Busy veins thicken, and idle ones are abandoned. | In the shade, a vein that's too thin for its flow thickens, and one that isn't needed thins. | That more flow calls for a wider vein, and that idle veins and dead ends go in the end. |
| The mold dislikes the lamp. | A spot never chooses to grow onto brighter ground. | Where the light falls, and that the mold leaves it. |
| Flour falls only through the stencil. | The sieve drops nothing where the stencil has no opening. | Finding the openings from the cuts and folds. |

Time, saving, the album, the controls and all of the drawing are only tested. The proofs are about calls that return, and don't rule out a panic.

## Where the brief was silent

- **A day is the dish's own.** It takes a minute while you watch, or 15 seconds if you hurry it. While you're away a day takes a day, for up to a week, and you see it replayed when you're back. No time passes while it's paused, under the paper or without a mold.
- **A hungry mold dozes,** which stops time until it's fed or woken. It's hungry when its largest piece has reserves for under two hours, or under twelve with all the crumbs that are in the shade. Feeding rouses it for two hours. It can starve while it's roused, and small severed pieces can at any time. If it all dies, there's more in the jar.
- **A crumb counts once it lands on the dish.** Flour that stays on the paper isn't counted, and a spot holds 12 crumbs at most. A clean dish starts a new count.
- **The food that a place offers** is its crumbs, or else how near it is to crumbs that the mold hasn't reached. Crumbs under the lamp aren't smelled or eaten.
- **Trails fade,** in about a day for a thread and ten for a thick vein. The faintest are avoided but not drawn.
- **The knife** scrapes away the mold under it, and leaves a groove until the dish's clock has struck the hour 36 times. A blob or a dried piece that's set on a groove lands beside it, and is refused if there's no room.
- **The tin holds six dried pieces.** Each wakes as a blob, and not in its old shape.
- **Lace is graded by its eyelets,** which are the holes that veins close right round, apart from the tiniest.
- **One tab tends the dish at a time.** The others stop, and offer to take over.

## How it works

The mold lives on a mesh of about 4,700 sites. In each pulse, every piece squeezes food toward a moving heart by its easiest veins, and back out again. A few veins clench each time, so detours carry flow too, and that keeps the loops that make it lace.

- site/src/rules has the mold, the flour and the stencils, with no vars or views. Start at `Dish.pulse` in dish.stet.
- site/src/state has the vars, the passing of time and saving.
- site/src/paint draws on the canvases, and site/src/views has the markup.

The page uses Stet's look, icons, tabs, dialogs, toasts, tooltips, shortcuts, extra/undo and extra/zoomable. It leaves out extra/gestures, since the dish is drawn on and never panned, and the menus, since each choice has few enough options to show them all.
