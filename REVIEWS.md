# Reviews

## 2027-01-08, of 35a3a43

I read the rules, the state and the views, and drove the built page in Chromium by mouse and keyboard. Places are in the dish's own units.

These worked: brushing over the rim and back, a whole doily brushed into one pile and left to Day 9, both halves of a cut doily lifted with double clicks and centered in their downloaded pictures, most odd names, losing a stencil to a pattern and getting it back, a month away, two tabs, a save cut short, a browser killed just after a lift, 1,800 moves of the knife, and a window 320 pixels wide.

### Bug: changing tools and back in one press acts where the tool never went

**The knife cuts lace that it never touched, which can't be undone.**

- Input: grow a doily to Day 3, and pause. Press K, and hold the mouse down at (0, -34). Still holding it, press B, and go round the outside of the dish to (0, 35). Press K, move to (0, 34), and let go.
- Right answer: nicks at the two ends at most, since the knife was never over anything between them. README.md says that silk leaves only by the knife, by lifting or by washing.
- What it did: it cut one straight groove from (0, -34) to (0, 34). The mold fell into five pieces, and the lace went from 139 eyelets to 61. The keyboard does it too: hold Space with the knife at (0, -30), press B, Down 40 times, K and Down, and there's a groove all the way to (0, 31.5).

**The brush moves crumbs that it doesn't reach.**

- Input: on a paused dish with a mold and no flour, drop a pinch at (-20, 10). Press B, and hold the mouse down there. Still holding it, press C, and move to (20, 10). Press B, move a little, and let go.
- Right answer: the 30 crumbs stay around (-20, 10). TICKET.md says "A crumb that the brush doesn't reach stays where it is."
- What it did: all 30 jumped 40 units, to lie around (20, 10). The keyboard does it too.

### For the owner to decide

1. **Going back to a page from before the brush loses the dish, its silk and the tin,** even if the brush was never used. README.md says only that it can't read the save. The old page warns, and then saves a clean dish, which is what the new page opens afterward. The lost save is still under `bench.unread`, but the page can't bring it back. An old tab that's merely left open doesn't offer "Tend it here", and says that its changes couldn't be saved.
2. **A killed browser loses the last things that were done,** as README.md says. I dried a piece, cut a stencil by hand and killed it a second later. The piece was back on the dish, and the stencil was gone, with no notice.
3. **Time away passes on to the next mold.** Come back after a week, pause during "Catching up", scrape off all the mold, set a new blob and go on. The new one is run straight to Day 8, and the page says "The mold lived 166 hours while you were away." Should the rest of a replay end with the mold, as a waking day does?
4. **An allowed name can be too long for a file.** With 40 of क्षि, or 40 family emoji, "Save picture" gave no file, and the page said nothing. A Malayalam name of 221 bytes was saved. This was headless Chromium on Linux, and a browser with a window may ask for another name, so I don't count it as a bug.

## 2027-01-08, of 469e4b9

This looks where the review above didn't. The code is the same, so its bug is still open. I drove the released site in headless Chromium, by mouse, keyboard and emulated touch. "The doily" is Doily, sifted by "Sift it all for me", with the mold set in the middle and paused at Day 3, 00:00. Mine had 2,012 strands and 120 eyelets.

These worked: Back to a page whose lace another tab had lifted, a frozen tab, shortcuts under a dialog, a dialog that opens under a finger, a double tap that lands on "Wash the dish", tearing out a page across a midnight, a full tin carried through a wash and woken at the rim, a phone on its side, a stencil of 40 long strokes folded in eight, and 140,000 crumbs brushed into heaps. In 2,200 random clicks, keys and strokes, nothing panicked and the crumbs always added up.

### Bug: a double click on a dialog's button also uses the tool on the dish behind it

**Cancelling a question cuts the lace, which can't be undone.**

- Input: in a window of 1920 by 1080, take the knife on the doily, as you would to trim it. Choose "Lift the lace", and double-click "Cancel", with 150 ms between the clicks.
- Right answer: the question closes, and nothing else happens. The ticket for silk (b91c521) says "Cancelling changes nothing", and both clicks were aimed at the button.
- What it did: the knife cut the dish where the button had been, at (23.7, 20.8). That took 4 strands and an eyelet.
- It happens wherever a button lies over the dish. "Cancel" in "Start a clean dish?" did it at all four sizes that I tried, from 1280 by 800 up, and took 7 strands and 2 eyelets at 1920 by 1080. A double tap on a tablet of 820 by 1180 left a groove too, as did double clicks on "Lift it" and "Close the notes". With Dry in hand, "Cancel" dried a piece, and "Wash the dish" pricked the stencil.

### Bug: a reload just after midnight loses that day's album page

It takes a reload within about a tenth of a second, so it'll be rare.

- Input: leave the doily running, and come back three days later. Without clicking or typing in the page, reload it as soon as "Catching up" reaches Day 4, 00:00.
- Right answer: the album has Day 3. SPEC.md says "Each day's network is pressed into an album", and the tab had already counted the page.
- What it did: the dish went on from Day 4, and Day 3 was gone for good, with no question or notice. Reloading so at each midnight of a week's replay lost six pages of seven.
- It also happened in one of two tries at a midnight that was watched. The page was kept if I waited 0.1 s or more, or closed the tab instead. If I had clicked in the page, the browser asked before reloading.

### For the owner to decide

1. **The knife goes on cutting after its button is let go, if another button is down.** Press the left button at (0, -34), press the middle or right one, let go of the left, and move to (0, 34). With the middle one, the doily fell to 54 eyelets. Headless Chromium has no context menu, so I couldn't see what a real one does to a press.
2. **Pinching to zoom uses the tool.** On a phone, spreading two fingers on the doily with the knife in hand zoomed nothing, and the first finger cut away 9 eyelets.
3. **A stencil that's thrown away can come back.** Choose a kept stencil, throw it away, and choose Moth. It's in the drawer again, as README.md's rule for the old sheet has it, though the question said "It will be gone from the drawer for good."
4. **The album goes by the device's clock,** unlike the drawer and finished lace. With the clock set back an hour, it listed Day 5, Day 4 and then Day 6, which isn't "newest first".
5. **A dish that's full of flour is slow.** With 12 more crumbs on every spot of the doily, a week away took two minutes to replay, and "Four days a minute" ran at under a third of its pace. That was drawing in software.
