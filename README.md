# Slime Mold Lace

This is a web page where you keep a pet slime mold. You feed it oat flour through paper stencils, and its pulsing veins grow into lace. Each day's veins are pressed into an album. Those that last leave silk, which you can lift off, name and keep.

It works with a mouse, a finger or the keyboard, and its care notes list the keys. Everything is kept in your browser.

## Running it

The page is written in Stet, whose pages are experimental, and it has only been tried in Chromium. Run these from the project's top folder.

    stet run --watch    # serves the page at http://127.0.0.1:8080
    stet prove          # proves the claims, in a few minutes
    stet test           # runs the tests, which need Chromium and about a quarter of an hour
    stet release        # writes the site to site/dist

## From a first visit to a finished piece

1. The dish starts under a sheet of paper. Choose "Doily", "Fetch the sieve" and "Sift it all for me".
2. Once the paper has lifted, choose "Set it in the middle" and "Four days a minute". The mold spreads out to the flour.
3. After 31 seconds it's Day 3, and the veins have left their first silk. Choose "Pause".
4. Choose "Lift the lace", type "First doily", and choose "Lift it".

The tabs now say "Album (2)" and "Finished (1)". Your piece is graded by its *eyelets*, which are the holes that it closes right round, apart from the tiniest. Each dish grows differently, and twelve doilies that were made this way had 115 to 130.

From there, cut your own stencil by drawing on the paper, where a fold repeats each cut. Silk builds up over several meals. Between them you can add crumbs, brush them aside, shine a lamp, cut the mold with a knife, or dry a piece to wake another day. Album pages and finished lace can be saved as pictures.

## What is proved, and what is only tested

The next section gives each rule once. **A line that starts with "Proved" holds for every input. Every other rule is only tested.** In short, the proofs cover how the mold lives, what the tools do to it, its silk, and asking before anything is destroyed. They stop at these points.

- Each proof is about one step of time, or one thing that you do. Long runs are only tested, in site/src/rules/handling.tests.
- A proof is given a stroke, and doesn't say that it's the one that you made. Which tool acts, where it acts and what lies under it are only tested, with emulated fingers and no real phone.
- Saving, the pace of time, replaying time away and all that the page draws or says are only tested.
- The compiler checks that the controls reach the mold, crumbs, cuts and silk by the proved code, but four files in site/src/state could go round it. keeper.stet can replace the dish or a part of it, as washing and loading do. album.stet, drawer.stet and finished.stet can remove or replace what they keep, with no question asked.
- The proofs don't rule out a panic, and those about buttons and questions rely on Stet's experimental model of a page.

## The rules

The dish is a mesh of about 4,700 *spots*, each about one *unit* from the next, and it's 72 units across. Mold and crumbs lie on spots, and *veins* join neighboring ones. A *piece* of mold is all that its veins join up. Time goes in *pulses*, 20 to the dish's hour. In each one the mold *streams* food along its veins, and pays a little of its *reserves* as *upkeep*. A vein leaves a faint *trail* where it has lain. A spot is in the *shade* unless the lamp shines on it, and a *groove* is the cut that the knife leaves in the dish.

### Stencils and the drawer

- **Proved:** The sieve drops no flour where the stencil has no opening.
- Finding the openings from the cuts and folds is only tested, as is that flour does fall through them. A pinprick may pass none, since about one in a hundred lies between the spots.
- Choosing a pattern or a kept stencil puts the old sheet in the drawer as it is, unless it's blank, an unchanged pattern or there already. So a stencil that's thrown away while it's on the dish returns to the drawer when you choose another. Two sheets are the same if they have the same strokes, in the same order and folds.
- **Proved:** Cutting and Undo put nothing in the drawer.
- The drawer has no limit, and lists its stencils newest first. Only the 100 or so pictures nearest to those in sight are painted.

### Crumbs

- **Proved:** The crumbs served always equal those on the dish plus those eaten. Each one that's eaten becomes food in the living mold that it lay on.
- A crumb counts once it lands on the dish, so flour that stays on the paper doesn't. A clean dish starts a new count. Once time stops, the crumbs that are drawn are just those on the dish.
- Sifting and pinches add nothing to a spot that has 12 crumbs or more.
- Mold with under two hours' food in every spot always eats the shaded crumbs that it lies on. Any other eats now and then.

### How the mold grows

- **Proved:** When the mold streams, grows or draws back, food enters or leaves a part of the dish only if a vein crosses its edge. A vein only ever joins living mold.
- **Proved:** In a pulse, a piece that doesn't rejoin the rest gains exactly the crumbs that it ate itself, and loses exactly its own upkeep.
- Streaming evens out a piece's food. Counting the pieces and their reserves is only tested.
- **Proved:** In the shade, each pulse moves a vein toward the width that its flow needs, and never past it. More flow never needs a thinner vein, and only a vein that carried nothing isn't needed at all. Growing and drawing back change no vein that still has mold at both ends, and a thick vein is never drawn back.
- Adding up the flow is only tested. So is how fast a busy vein ends up thicker than a quiet one, and that dead ends are drawn back.
- **Proved:** Only veins lay trails, and those fade every hour.
- A trail lasts about a day for a thread, and ten for a thick vein. The faintest are avoided but not drawn.
- **Proved:** The mold grows from a spot onto a trail only if that offers more food than all the fresh ground that's open beside the spot. If it tries to grow, and open ground beside it offers more food, it does grow. Equal heaps offer equal food and larger ones more, if they're in the shade, out of grooves and not yet reached.
- The food that a spot offers is its crumbs, or else how near it is to crumbs that the mold hasn't reached. That nearness, and where the mold tries to grow, are only tested.

### Hunger

- The mold is *hungry* when its largest piece has reserves for under two hours, or under twelve with all the crumbs that are in the shade. It then *dozes*, which stops time until you feed it or choose "wake it for a day". That goes for a dried piece that's just been set down, too.
- Any crumb that lands on the dish, or that the brush reaches, *rouses* it for two hours, even if the brush needn't move that crumb.
- If it's too weak to reach food, time stops just before the pulse that would kill the last of it. It's often a single speck by then, so it's ringed on the dish.
- **Proved:** A mold that's one pulse from starving eats and lives if there's a crumb on it in the shade.
- **Proved:** No pulse kills all the mold, outside the 24 hours after "wake it for a day". Only that button starts such a day, and being roused neither starts nor ends one.
- In that day it may starve, fed or not. The day outlasts a reload, but doesn't pass to a mold that's set on the empty dish. A save is trusted about it, and a rousing in an old save counts as feeding.
- A severed piece can starve at any time, while other mold lives. If it all dies, there's more in the jar.

### The lamp

- **Proved:** The mold never eats under the lamp, and never grows from the shade into the light. The lamp never makes a vein thicker than its flow would in the shade.
- Lit crumbs aren't smelled, lit veins wither, and the mold leaves the light.

### The knife

- **Proved:** The knife takes all the mold in its groove, and no other, and leaves the other veins as they were. Nothing puts mold into a groove, whether it grows, comes from the jar or is woken.
- **Proved:** A groove starts with 36 hours to heal, and loses one each time that the hour strikes.
- So it lasts 35 to 36 hours. It's too wide for a vein to cross, and fed pieces join up once it has healed.
- Mold that's set down on a groove lands beside it, and is refused if there's no room. Mold that lies in a groove in an old save stays there.

### The brush

- The brush is offered only while there's a mold. It pushes crumbs along, even on the mold, under the lamp or in a groove, and its ring shows its reach.
- **Proved:** One straight move changes nothing on the dish but where crumbs lie, and loses, makes and eats none. It takes every crumb within 2 units of that move, and those that it's said to be pushing already, and no other. If there's any spot under its end, they all lie on those spots, whose heaps differ by one at most. If it takes no crumb, nothing changes.
- Any odd crumbs go nearest to its middle, so a touch just evens them out. It keeps its crumbs under it all through a drag, and one that's interrupted leaves them where it had got to.
- Crumbs can't be brushed off the dish. Past the rim they wait on one spot, where the brush left the dish, and they come along if the same drag comes back.
- Its heaps have no limit. All of a huge heap counts as food, though it's eaten slowly.

### Dried pieces

- The tin holds six dried pieces, which keep until you wake them. Each wakes as a blob, not in its old shape. One that's refused stays in hand.
- **Proved:** Drying takes all the mold under the filter paper and no other, with its food. The piece that's chosen is the one that wakes, where it's put and with all its food. The others stay as they were, in order.
- **Proved:** Drying is refused only if the tin is full or there's no mold there. Apart from the wait for time away, below, waking is refused only if there's no ungrooved spot there. These refusals change neither the mold nor the tin.
- That the tin's buttons choose the right piece is only tested.

### Time, and time away

- While you watch, a day takes a minute, or 15 seconds if you hurry it. No time passes while the dish is paused, under the paper, asking for a lace's name or without a mold.
- While you're away a day takes a day, for up to a week, and you see a *replay* of it when you're back. The replay goes on after a pause or a reload, and ends early if the mold gets hungry and would have dozed.
- Once the last of a mold is gone, by the knife, by drying or by starving, the rest of its replay is dropped. So is the notice of how long it lived, once the next is set down. The dish's clock and the album stay as they are.
- **Proved:** A mold never lives through time from before it was set down. That is, a blob or a dried piece is set down only after time away has been counted, and with none left to replay. It's refused just if a living mold still has some, and it never shortens that replay. The counting itself is only tested.
- So if the mold dozes while its replay is paused, it has to be fed or woken before a piece can be set down.

### Silk and lifting

- **Proved:** A pulse changes silk only at midnight, when each vein that was also there at the last one leaves a *strand* as wide as itself, unless a wider one is there. No pulse narrows a strand.
- Replayed midnights count too, and the count outlasts a reload. An old save opens with no silk and no midnights counted.
- **Proved:** The knife takes just the strands that have an end in its groove. Sifting, crumbs and setting the mold change none.
- Otherwise silk leaves the dish only by lifting or washing. Drying and the lamp leave it alone.
- **Proved:** A pulse does just the same to the rest of the dish, whatever silk is on it. Lifting changes nothing on the dish but silk.
- *Your lace* is the connected network of silk with the most strands, or of equals the one that reaches the highest row. It's graded as album pages are. Finding it and counting its eyelets are only tested.
- **Proved:** Lifting takes 10 eyelets: a piece can be made if the network that was found has that many or more, and not otherwise. Each strand ends up either in the piece or on the dish, as wide as it was, and every vein then needs two new midnights.
- Lifting asks for a name, and closing the page cancels that.
- A dish whose mold is gone says "Only silk and trails are left" while it has any silk, and otherwise "Only trails are left". Its lace can be lifted, but the knife can't trim it until a mold is set down.

### The album and finished lace

- Each midnight presses a page, with the day's veins over the faint trails of earlier meals. So does washing the dish, if there's a mold and its day has begun. A day that's lived twice has one page, the later, and a page goes only when you tear it out.
- Neither the album nor finished lace has a limit, and both outlast clean dishes. They're listed newest first. The album goes by the device's clock, so setting that back puts it out of order.
- **Proved:** Each page or piece falls in a list, no list has more than 20, and a list is empty only if there's nothing to list. That the buttons reach each list is only tested.
- A name is trimmed, and cut to 40 characters as a reader counts them. The page says so before it cuts one. A blank one is "Untitled lace". A very long name, such as 40 family emoji, may be too long for a file, and give no saved picture.
- Once a piece is finished, it can only be renamed or thrown away.
- **Proved:** Renaming changes only its name.
- Every picture of lifted lace, even in the question that lifts it, has the piece in its center. A small one is enlarged toward the border, to twice its size at most.

### Washing and throwing away

- **Proved:** Washing, tearing out and throwing away happen only after a question has been answered with yes. That it's the right question, and the right page, stencil or lace, is only tested.
- Washing warns of lace that could be lifted, and asks again if a midnight made some during its question.

### Presses

- A tool acts only where you hold it down on the dish and move it. A mouse holds it by its main button alone.
- The second half of a double click or tap on a button uses no tool, on the dish or the paper. That's a press within half a second and 30 pixels of where a button was pressed or let go, and any drag that follows. A dialog and its backdrop count as buttons. A slower or farther press does use the tool, and two quick touches on the dish itself both count.
- Changing tools ends the press, by mouse, finger or keyboard. What was done stays, even a cut in the paper, and nothing more happens until you press again. Laying the paper down or lifting it, fetching the sieve, choosing a dried piece and losing the last of the mold all change tools. Choosing the tool that's in hand doesn't.
- While the paper is off, two fingers use no tool, and don't zoom the dish. If they're down together, and landed within a fifth of a second of each other, nothing changes. One that lands later ends the first one's stroke where it has got to. Either way no tool acts, even by mouse or key, until all fingers have lifted. A finger anywhere on the page counts, until the browser takes it over to scroll. On the paper, a second finger is just ignored.
- So with the paper off, one finger starts a fifth of a second late, or as it lifts if that's sooner. It then does all that it has drawn since it landed, or nothing if the tool has changed. A mouse, a pen and the keyboard start at once.

### Saving

- The dish is saved after each click, key or stroke, every three seconds while it changes, and on leaving. Paper that's left down is still down on the next visit. A browser that's killed can lose the dish's last minute.
- One tab tends the dish at a time. The others stop, and offer to take over.
- If the browser has no room, the page says so and keeps trying, for the album, the drawer and finished lace too.
- The dish never opens past a midnight or a wash whose page is missing, unless you tore it out, or an older version lost it. If neither could be saved, a reload opens the dish as it was last saved, and the day is pressed when it ends again. A page that's torn out with no room, or just before the browser is killed, can come back.
- A new page is saved with the dish until the album has stored it, and there's room for roughly 100. If the album can't be stored for longer than that, the dish stops being saved too, and the page says so.
- Lace leaves the dish only once it's been stored as finished, so it's never lost or doubled. With no room, lifting is refused, and the page says so. If a killed browser keeps the piece but loses the dish's last saves, its strands are taken off the dish as the page opens.
- Old saves open, but a version from before the brush can't read new ones.
- The album and finished lace are all read as the page opens. With 300 pages of full lace, that took under a second, and held about 27 MB apart from pictures. Going through 305 pages took Chromium about 150 MB more, and 300 MB at most, drawing in software. 300 finished pieces with silk nearly everywhere held about 62 MB apart from pictures. The tests go up to 305 pages, 121 stencils and 22 pieces.

## Finding your way in the code

In each pulse, every piece squeezes food toward a moving heart by its easiest veins, and back out again. A few veins clench each time, so detours carry flow too, and that keeps the loops that make it lace.

- site/src/rules has the rules and their claims, with no vars or views. Start at `Dish.pulse` in dish.stet. When time stops and when a replay ends are in schedule.stet.
- site/src/state has the vars. hand.stet follows a press, tools.stet has the choice of tool, and toolwork.stet says what each one does. timelapse.stet passes the time. saving.stet saves the dish, and filing.stet keeps pages, stencils and lace.
- site/src/paint draws on the canvases, and site/src/views has the markup.
- Tests lie beside the files that they test, and share site/src/helpers.tests.

The page uses Stet's look, icons, tabs, dialogs, toasts, tooltips, shortcuts, extra/undo and extra/zoomable. It leaves out extra/gestures, since the dish is drawn on and never panned or zoomed, and the menus, since each choice has few enough options to show them all.
