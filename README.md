# Slime Mold Lace

A pet slime mold, in a web page. Feed it through paper stencils, and its pulsing veins grow into lace.

1. **Cut a stencil.** Draw on the paper, or start from a pattern. Folding it repeats each cut, and a drawer keeps the ones that you've cut.
2. **Sift** oat flour through it, and **set the mold** on the dish.
3. **Tend it.** Add crumbs, brush stray ones aside, shine a lamp that it dislikes, cut it with a knife, or dry a piece to wake another day.
4. **Open the album.** Each midnight's lace is pressed there, over the faint trails of earlier meals, and can be saved as a picture.
5. **Lift your lace.** Veins that last leave silk, which builds up over several meals. Lift it off, name it, and it's kept under "Finished".

It works with a mouse, a finger or the keyboard, and the page's care notes list the keys. The dish, the drawer, the album and finished lace are kept in the browser.

It's written in Stet, whose pages are experimental, and has only been tried in Chromium.

    stet run --watch    # serves the page
    stet prove          # proves the claims
    stet test           # runs the tests, for which the page needs Chromium
    stet release        # writes the site to site/dist

## The rules that it keeps

The dish is a mesh of *spots*, and veins join neighboring ones. Its time goes in *pulses*, 20 to the hour.

| Rule | What's proved | What's only tested |
|-|-|-|
| Every crumb is on the dish or counted as eaten. | The crumbs served always equal those on the dish plus those eaten. Each one that's eaten becomes food in the living mold that it lay on. | That the mold does eat, that the page shows those numbers, and that the right crumbs are drawn once time stops. |
| The last of the mold never starves unless you woke it for a day. | No pulse kills all the mold, outside the 24 hours after "wake it for a day". Only that button starts such a day, and being roused by a meal neither starts nor ends one. A mold that's one pulse from starving eats and lives if there's a crumb on it in the shade. | When it counts as hungry and dozes, that it's stopped no sooner than it has to be, and what the page shows then. That the waking day outlasts a reload, and ends with that mold. |
| Food travels only along connected veins. | When the mold streams, grows or draws back, food enters or leaves a part of the dish only if a vein crosses its edge. A vein only ever joins living mold. | That streaming evens out a piece's food. |
| A severed piece lives on its own reserves. | In a pulse, a piece that doesn't rejoin the rest gains exactly the crumbs that it ate itself, and loses exactly its own upkeep. | Counting the pieces, and the reserves that are shown for them. |
| A cut lasts until it heals. | The knife takes all the mold in its groove, and no other, and leaves the other veins as they were. Nothing puts mold into a groove, whether it grows, comes from the jar or is woken. A groove starts with 36 hours to heal, and loses one each time that the hour strikes. | That a groove is too wide for a vein to cross, and that fed pieces join up once it has healed. |
| The mold prefers fresh ground when the food is equal. | The mold grows from a spot onto an old trail only if that offers more food than all the fresh ground that's open beside the spot. If it tries to grow, and open ground beside it offers more food, it does grow. Equal heaps offer equal food and larger ones more, if they're in the shade, out of grooves and not yet reached. Only veins lay trails, and those fade every hour. | Where it tries to grow, how much food bare ground offers by its scent, and how strong a trail a vein lays. |
| Busy veins thicken, and idle ones are abandoned. | In the shade, each pulse moves a vein toward the width that its flow needs, and never past it. More flow never needs a thinner vein, and only a vein that carried nothing isn't needed at all. Growing and drawing back change no vein that still has mold at both ends, and a thick vein is never drawn back. | That a busy vein really ends up thicker than a quiet one, and how fast. Adding up the flow in and out, and that dead ends are drawn back. |
| The mold dislikes the lamp. | It never eats under the lamp, and never grows from the shade into the light. The lamp never makes a vein thicker than its flow would in the shade. | That lit veins wither, and that the mold leaves the light. |
| A dried piece keeps. | Drying takes all the mold under the filter paper and no other, with its food. The piece that's chosen is the one that wakes, where it's put and with all its food. The other pieces stay as they were, in order. Drying is refused only if the tin is full or there's no mold there, and once any replay is over, waking only if there's no open agar there. Those refusals change neither the mold nor the tin. | That the shelf's buttons choose the right piece. |
| A mold never lives through time from before it was set down. | A blob or a dried piece is set down only after time away has been counted and the schedule has let it in. That leaves no time to replay, and is refused just if a living mold still has some. It never shortens a living mold's replay. | Counting the time away, playing it, and what the page says of it. |
| Silk comes only from a vein that was there at two midnights running. | A pulse changes silk only at midnight, when each vein that was also there at the last one leaves a strand as wide as itself, unless a wider one is there. No pulse narrows a strand. The knife takes just the strands that have an end in its groove, and sifting, crumbs and setting the mold change none. | That replayed midnights count, that the count outlasts a reload, that drying and the lamp leave silk alone, and that washing removes it. |
| Silk and lifting never change how the mold lives. | A pulse does just the same to the rest of the dish, whatever silk is on it. Lifting changes nothing on the dish but silk. | That time stands still while it asks for a name. |
| Lace that's lifted is never lost or doubled. | Each strand ends up either in the piece or on the dish, as wide as it was, and every vein then needs two new midnights. A piece can be made if the network that was found has 10 eyelets or more, and not otherwise. Renaming changes only its name. | Finding the largest network, and counting its eyelets. The rules for names. That the piece is then kept, through reloads, a full browser, lost saves and two tabs. |
| The brush moves only crumbs, and only those that it reaches. | One straight move of the brush changes nothing on the dish but where crumbs lie, and loses, makes and eats none. It takes every crumb within 2 units of that move, and those that it's said to be pushing already, and no other. If there's any spot under its end, they all lie on those spots, whose heaps differ by one at most. If it takes no crumb, nothing changes. | Which crumbs it's still pushing from one move of a drag to the next, and that its ring shows its reach. Which spots get the odd crumbs, where they wait when it's past the rim, and that it rouses the mold. |
| Flour falls only through the stencil. | The sieve drops nothing where the stencil has no opening. | Finding the openings from the cuts and folds, and that flour does fall through them. |
| Choosing another stencil never loses one that you cut. | Only that cutting and Undo put nothing in the drawer. | The rule itself: that the old sheet goes in the drawer, just once, stays as it is, and is saved. |
| Every album page and finished piece can be reached, with 20 listed at most. | Each falls in a list, no list has more than 20, and a list is empty only if there's nothing to list. | That the page draws just that list, and that the buttons reach each list. |
| Washing, tearing out and throwing away ask first. | Each of them happens only after a question has been answered with yes. | That it's the right question, that it warns of lace that would be lost, and that it's the right page, stencil or lace. |

Where the proofs stop:

- **Which tool acts, and where, is only tested.** The proofs are given a stroke, and don't say that it's the one that you made. So all that's under "Presses" is only tested, with emulated fingers and no real phone. Finding the spots under a tool or a blob is only tested too.
- **Each proof is about one pulse, or one thing that you do.** Long runs of them are tested, in site/src/rules/handling.tests.
- **Saving, the pace of time, replaying time away and all of the drawing are only tested.** So is the rule that the dish never opens past a missing page. A save is trusted about whether the mold was woken for a day. The album is tested with 305 pages, the drawer with 121 stencils, and finished lace with 22 pieces.
- **Four files could go round the rules.** The compiler checks that the controls reach the mold, crumbs, grooves and silk by the proved code. But in site/src/state, keeper.stet can still replace the dish or a part of it, as washing and loading do. And album.stet, drawer.stet and finished.stet can remove or replace what they keep, with no question asked.
- **They don't rule out a panic,** and those about buttons and questions rely on Stet's experimental model of a page.

## Presses

A tool acts only where you hold it down on the dish and move it. A mouse holds it by its main button alone.

- **The second half of a double click or tap on a button uses no tool,** on the dish or the paper. That's a press within half a second and 30 pixels of where a button was pressed or let go, and any drag that follows it. A click on a dialog or its backdrop counts as one on a button. A slower or farther press does use the tool, and two quick touches on the dish itself both count.
- **Changing tools ends the press,** by mouse, finger or keyboard. What was done stays, even a cut in the paper, and nothing more happens until you press again. Laying the paper down or lifting it, fetching the sieve, choosing a dried piece and losing the last of the mold all change tools. Choosing the tool that's already in hand doesn't.
- **Two fingers use no tool while the paper is off.** If they're down together, and landed within a fifth of a second of each other, nothing changes. One that lands later ends the first one's stroke where it has got to. Either way no tool acts, by mouse or key either, until all fingers have lifted. A finger anywhere on the page counts, until the browser takes it over to scroll. The dish doesn't zoom, and on the paper a second finger is just ignored.
- **So one finger starts a fifth of a second late,** or as it lifts if that's sooner, and then does all that it has drawn since it landed. If the tool changes before then, it does nothing. A mouse, a pen and the keyboard start at once.

## The album's pages

A page goes only when you tear it out.

- **The dish never opens past a midnight, or a wash, whose page is missing,** unless you tore that page out. A new page is saved along with the dish until the album has stored it. A wash presses a page if there's a mold, and its day has begun.
- **If neither could be saved, both go back.** A reload while the browser still has no room opens the dish as it was last saved, and the day is pressed when it ends again. A day that's lived twice has one page, the later. A page that's torn out with no room, or just before the browser is killed, can come back.
- **The dish's save has room for roughly 100 waiting pages.** If the browser stores no more of the album for longer than that, the dish stops being saved too, and the page says so. Pages that were lost before this rule stay lost.

## Time away

A mold never lives through time from before it was set down.

- **Once the last of a mold is gone, the rest of its replay is dropped,** whether it went by the knife, by drying or by starving. So is the notice of how long it lived, once the next is set down. The dish's clock and the pages that were pressed stay as they are.
- **While any of it lives, the replay goes on,** after a pause or a reload too, unless it gets hungry and would have dozed. Until it's over, a dried piece can't be set down, and stays in hand. If the mold dozes while its replay is paused, it has to be fed or woken first.

## The brush

- **It reaches 2 units** from its middle, and is offered only while there's a mold. It pushes along every crumb that it reaches, even on the mold, under the lamp or in a groove. It moves no other crumb, and never changes the mold, silk, trails or grooves.
- **Its crumbs lie under it all through a drag,** so they're never off the dish, and a drag that's interrupted leaves them where it had got to. They're spread as evenly as they can be, and any odd ones go nearest to its middle. A touch just evens them out.
- **Crumbs can't be brushed off the dish.** Past the rim, where there's no spot under the brush, they wait on one spot, where it left the dish. If the same drag comes back onto the dish, they come along.
- **Its heaps have no limit,** though sifting and pinches stop at 12. All of a huge heap counts as food, though it's eaten slowly. Heaps are saved in a new form. Older saves open, but a page from before the brush can't read the new ones.
- **Reaching any crumb rouses the mold,** as a pinch does, even if none has to move. Brushing bare agar does nothing.

## Silk and finished lace

- **Silk.** At each midnight, watched or replayed, a vein that was also there at the midnight before leaves a strand as wide as itself. A strand keeps its greatest width, and never fades. It leaves the dish only by the knife, which takes each strand that has an end in its groove, by lifting or by washing. Silk and lifting never change how the mold lives. An old save opens with no silk and no midnights counted.
- **Your lace** is the connected network of silk with the most strands, or of equals the one that reaches the highest row of the mesh. It's graded as album pages are. The knife is a tool for tending a mold, so lace on an empty dish can be lifted, but needs a mold set down before it can be trimmed.
- **Lifting** takes 10 eyelets. No time passes while it asks for a name, and closing the page cancels that. It takes just that network, and every vein then needs two new midnights. Washing warns of lace that could be lifted, and asks again if a midnight made some during its question.
- **A name** is trimmed, and cut to 40 characters as a reader counts them. The page says so before it cuts one. A blank one is "Untitled lace". A very long name, such as 40 family emoji, may be too long for a file, and give no saved picture.
- **Finished lace** has no limit, outlasts clean dishes, and is listed 20 at a time, newest first. Once it's finished, only its name can change. It's all read as the page opens, and 300 pieces with silk on nearly every link held about 62 MB apart from their pictures.
- **A picture of lace** has the piece in its center, and enlarges a small one toward the border, to twice its size at most. That goes for the list, the lifting question, the close-up and the saved picture, and for old pieces too.
- **A dish whose mold is gone** says "Only silk and trails are left" while it has any silk, and otherwise "Only trails are left".
- **Lace leaves the dish only once it's been stored as finished.** If the browser has no room, lifting is refused, and the page says so. If a killed browser loses the dish's last saves but keeps the piece, its strands are taken off the dish as the page opens.

## Where the brief was silent

- **A day is the dish's own.** It takes a minute while you watch, or 15 seconds if you hurry it. While you're away a day takes a day, for up to a week, and you see it replayed when you're back. No time passes while it's paused, under the paper, asking for a lace's name or without a mold. Paper that's left down is still down on the next visit.
- **A hungry mold dozes,** which stops time until it's fed, or you choose to wake it for a day. It's hungry when its largest piece has reserves for under two hours, or under twelve with all the crumbs that are in the shade. Any crumb that lands on the dish rouses it for two hours. A dried piece that's hungry when it's set down dozes too. A severed piece can starve at any time, while other mold lives.
- **A mold that's too weak to reach food** stops time, just before the pulse that would kill the last of it. That's often a single speck by then, so it's ringed on the dish. A crumb on it in the shade revives it. A mold with under two hours' food in every spot always eats the shaded crumbs that it lies on, while any other eats now and then.
- **A mold that's woken for a day** may starve in those 24 hours, fed or not. That day doesn't pass on to a mold that's set on the empty dish, and a rousing in an old save counts as feeding. If it all dies, there's more in the jar.
- **The drawer has no limit,** and lists its stencils newest first. Choosing a pattern or a kept stencil puts the old sheet in, unless it's blank, an unchanged pattern or there already. So a stencil that's thrown away while it's still on the dish returns to the drawer when you choose another. Two sheets are the same if they have the same strokes, in the same order and folds. Only the 100 or so pictures nearest to those in sight are painted.
- **A pinprick may pass no flour,** since flour never falls outside a hole, and about one in a hundred lies between the mesh's sites.
- **A crumb counts once it lands on the dish.** Flour that stays on the paper isn't counted, and sifting and pinches add nothing to a spot that has 12 crumbs or more. A clean dish starts a new count.
- **The food that a place offers** is its crumbs, or else how near it is to crumbs that the mold hasn't reached. Crumbs under the lamp aren't smelled or eaten.
- **Trails fade,** in about a day for a thread and ten for a thick vein. The faintest are avoided but not drawn.
- **The knife** scrapes away the mold under it, and leaves a groove until the dish's clock has struck the hour 36 times, which takes 35 to 36 hours. A blob or a dried piece that's set on a groove lands beside it, and is refused if there's no room. A refused piece stays in hand. Mold that lies in a groove in an old save stays there.
- **The tin holds six dried pieces.** Each wakes as a blob, and not in its old shape.
- **Lace is graded by its eyelets,** which are the holes that veins close right round, apart from the tiniest.
- **The album has no limit,** and lists 20 pages at a time, newest first by the device's clock, so setting that back puts them out of order. It's all read as the page opens. With 300 pages of full lace, that took under a second, and the page held about 27 MB apart from its pictures. Going through all of 305, Chromium took about 150 MB more, and 300 MB at most, drawing in software.
- **One tab tends the dish at a time.** The others stop, and offer to take over.
- **The dish is saved** after each click, key or stroke, every three seconds while it changes, and on leaving. If the browser has no room, the page says so and keeps trying, for the album, the drawer and finished lace too. A browser that's killed can still lose the dish's last minute.

## How it works

The mold lives on a mesh of about 4,700 sites. In each pulse, every piece squeezes food toward a moving heart by its easiest veins, and back out again. A few veins clench each time, so detours carry flow too, and that keeps the loops that make it lace.

- site/src/rules has the mold, its schedule, the flour, the brush, the stencils and the silk, with no vars or views. Start at `Dish.pulse` in dish.stet.
- site/src/state has the vars, the passing of time and saving.
- site/src/paint draws on the canvases, and site/src/views has the markup.

The page uses Stet's look, icons, tabs, dialogs, toasts, tooltips, shortcuts, extra/undo and extra/zoomable. It leaves out extra/gestures, since the dish is drawn on and never panned or zoomed, and the menus, since each choice has few enough options to show them all.
