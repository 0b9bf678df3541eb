# Reviews

## 2027-01-08, of 35a3a43

I read the rules, the state and the views, and drove the built page in Chromium by mouse and keyboard. Places are in the dish's own units.

These worked: brushing over the rim and back, a whole doily brushed into one pile and left to Day 9, both halves of a cut doily lifted with double clicks and centered in their downloaded pictures, most odd names, losing a stencil to a pattern and getting it back, a month away, two tabs, a save cut short, a browser killed just after a lift, 1,800 moves of the knife, and a window 320 pixels wide.

### Bug: changing tools and back in one press acts where the tool never went

**The knife cuts lace that it never touched, which can't be undone.**

- Input: grow a doily to Day 3, and pause. Press K, and hold the mouse down at (0, -34). Still holding it, press B, and go round the outside of the dish to (0, 35). Press K, move to (0, 34), and let go.
- Right answer: nicks at the two ends at most, since the knife was never over anything between them. README.md says that silk leaves only by the knife, by lifting or by washing.
- What it did: it cut one straight groove from (0, -34) to (0, 34). The mold fell into five pieces, and the lace went from 139 eyelets to 61. The keyboard does it too: hold Space with the knife at (0, -30), press B, Down 40 times, K and Down, and there's a groove all the way to (0, 31.5).

**The brush moves crumbs that it doesn't reach.**

- Input: on a paused dish with a mold and no flour, drop a pinch at (-20, 10). Press B, and hold the mouse down there. Still holding it, press C, and move to (20, 10). Press B, move a little, and let go.
- Right answer: the 30 crumbs stay around (-20, 10). TICKET.md says "A crumb that the brush doesn't reach stays where it is."
- What it did: all 30 jumped 40 units, to lie around (20, 10). The keyboard does it too.

### For the owner to decide

1. **Going back to a page from before the brush loses the dish, its silk and the tin,** even if the brush was never used. README.md says only that it can't read the save. The old page warns, and then saves a clean dish, which is what the new page opens afterward. The lost save is still under `bench.unread`, but the page can't bring it back. An old tab that's merely left open doesn't offer "Tend it here", and says that its changes couldn't be saved.
2. **A killed browser loses the last things that were done,** as README.md says. I dried a piece, cut a stencil by hand and killed it a second later. The piece was back on the dish, and the stencil was gone, with no notice.
3. **Time away passes on to the next mold.** Come back after a week, pause during "Catching up", scrape off all the mold, set a new blob and go on. The new one is run straight to Day 8, and the page says "The mold lived 166 hours while you were away." Should the rest of a replay end with the mold, as a waking day does?
4. **An allowed name can be too long for a file.** With 40 of क्षि, or 40 family emoji, "Save picture" gave no file, and the page said nothing. A Malayalam name of 221 bytes was saved. This was headless Chromium on Linux, and a browser with a window may ask for another name, so I don't count it as a bug.
