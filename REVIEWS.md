# Reviews

The five bugs that these found have since been fixed.

## 2027-01-09, at bc97557

Three bugs were found. No assignment that was shown missed a target, and no copied CSS named a
wrong color.

### What was tried

All of it was in the built site, in Chromium.

- 4,700 random steps of every kind, with undo, redo and reloads. The ratios, locks, sample, tiles,
  CSS and whether each palette is readable were checked against a separate search. Nothing differed
  or panicked.
- 720 colors in HSL, most of them gray, nearly black, nearly white or near a hue of 360. All read
  back exactly, and had whole numbers wherever some would do.
- Odd hex codes, targets, pasted palettes and role names, two tabs, a damaged save and a phone.
- Real key presses and clicks, with a field still being edited, and some 1,300 dense 12-role pages.

### Bugs, worst first

**1. Ctrl+Z after adding a role puts back an old brand color, and saves it.**

- Input: on the starting page, type #123456 as the brand color and press Enter. Under the roles,
  choose Add, then Icon. Press Ctrl+Z, and click on the page's title.
- Right answer: the new role goes, or nothing happens. The brand color is still #123456, since
  SPEC.md says that it's never altered, and README.md that it changes only when you change it.
- What happened: the role stayed, and the brand color became #c2410c. Every palette was judged
  again with that, and it was there after a reload. Other steps in between, such as choosing a
  palette or removing a role, made no difference. In a window 700 px high the brand's field was
  scrolled out of sight, and Ctrl+Z seemed to do nothing. The Undo button does bring #123456 back.
- The same steps turn a fixed color that was changed from #ffffff to #fafafa back to #ffffff. The
  brand color also goes back after adding a fixed color by its code and pressing Ctrl+Z twice.
- It takes real key presses, such as DevTools' `Input.dispatchKeyEvent` sends.

**2. A click straight after typing a brand color swaps a color that she didn't pick, in another
palette.**

- Input: on the starting page, which previews Poppy Seed, type #0050a0 as the brand color, and don't
  press Enter. In Colors, click Heading's #566178, holding the button for 80 ms as a hand does.
- Right answer: Poppy Seed's Heading becomes #566178, or no swap is made. She picked nothing else.
- What happened: the preview went to Harbor Morning, and a swap of its Heading to #21657f was saved.
- A click on a tile at that moment is lost if the tile moves. Clicking Night Market, or Fig and
  Linen, chose nothing, and the preview showed Harbor Morning.

**3. A swap that gave way to a lock doesn't come back when the lock goes.**

- Input: start from "Just text on a page", add an Icon, unmark Icon on Page, and choose Honey Jar.
  Give Body text #fffaeb, and then give Page #c2410c. Change the brand color to #123456, so that
  Page's swap has lost its color. Lock Body text to the brand color, give Icon #38260f, and unlock
  Body text.
- Right answer: Body text is #fffaeb again, on a Page of #8f5b12. README.md says that swaps "apply
  again once they can", and that assignment meets the target and has the Icon's swap. It's what is
  shown if either Page's swap or the Icon's is left out of the steps.
- What happened: Body text stayed #123456, on a Page of #fffaeb. She picked neither for those roles.

### For the owner to decide

These are gaps that README.md names, or choices that look deliberate, which could still hurt.

- **A dense page can freeze the tab for 15 seconds,** on loading and on choosing Dark. README.md
  says "a second, or more". This one was searched for, and the slowest of 600 random ones took 2 s.
  - The brand color is #2e2e6a, and the fixed ones are #ffffff #e3e340 #96964d #0c0c3e. The pasted
    palette is #9f9f2c #b3b31f #abab78 #34342b #383844 #adad96 #141445 #b7b70e.
  - Roles 0 to 2 are backgrounds, 3 and 4 cards, 5 to 8 buttons, and 9 to 11 text. None is locked.
  - Each role sits on these, with the target in brackets. 3: 2 (2). 4: 0 (1.2). 5: 0 (1.2), 2 (1.2),
    4 (2.5). 6: 0 (3), 1 (2), 3 (1.5), 4 (1.3). 7: 0 (1.1), 2 (2.5), 3 (2), 4 (2). 8: 0 (2.5),
    1 (2), 3 (2). 9: 1 (2), 2 (2.5), 4 (1.5), 7 (2). 10: 0 (1.2), 1 (2), 4 (1.3), 5 (2), 6 (2).
    11: 0 (2), 1 (2.5), 3 (2.5), 5 (2), 8 (2.5).
- **Looking at a palette in a second tab ends the first tab's undo.** A template replaces her roles
  and swaps without asking, and after that one click she can't get them back.
- **A hex code between two tenths can rescue a rejected palette.** Lock Page to a brand color of
  #f4f4f4 and a Footer to a fixed #272727, and put a Link on them at 3 and 4.5. The palette #8a9aa3
  #f4f4f4 is rejected, but is readable with #809098, which is 3.44 points darker. It's contrived.
- **A pale color can be nudged to pure white,** since it has under 6 points of chroma to lose. With
  Body text on Page at 21, #000000 #fff3c9 gives "Change #fff3c9 to #ffffff, 3.7 points lighter".
- **Near black, a nudge's size is understated.** On that page, #010101 #ffffff gives "Change #010101
  to #000000, 1.4 points darker". Those two are 6.7 points apart.
- **Three-digit numbers in a pasted palette are taken for colors.** `100 #fff 200 #eee 900 #123`
  gives six, with #110000, #220000 and #990000. Only the dialog's strip of colors warns of it.
- **After one swap, a role goes on borrowing when it needn't.** The owner has settled this, but the
  page still says "Roles borrow them only where they must". Start from "Just text on a page", add
  an Icon and Black, set Body text's target to 17, and choose Honey Jar. Give Icon #8f5b12, and set
  the target back to 4.5. Body text still borrows Black, though #38260f works.

## 2027-01-09, at 7d7a33e

A second look, at what the review above left out. Two more bugs were found, numbered on from its
three, which are still open since no code has changed.

### What was tried

All of it was in the built site in Chromium, except where it says otherwise.

- All 16,777,216 colors in HSL, as a native build writes them. Chromium painted each exactly on a
  canvas, and read each back exactly through a CSS variable. Every gray has `0 0%`.
- Swaps followed by other edits, by calling the rules directly: every single swap on two templates
  followed by a lock to White or Black, and 180,000 short random sessions. What that turned up was
  repeated in the browser.
- Clicks, taps and Tab straight after typing, double clicks and taps, the real color picker, and
  Back after another tab's edit, with and without the browser's page cache. Only bug 4 came of it.
- Full and blocked storage, the real clipboard with odd role names, and a pasted column of codes.
  All held, and the page says when it can't save.
- A drag of the brand color with swaps in all 60 palettes, four fixed colors and HSL. A step took
  about 100 ms.

### Bugs, worst first

**4. A role's lock ignores the first click after the role is named.**

- Input: on the starting page, choose Add, then Heading. Replace its name with Logo, don't press
  Enter, and click the lock beside it.
- Right answer: the role is called Logo and is locked to the brand color. README.md's first step is
  to lock that color to the roles that must have it.
- What happened: it was renamed and stayed unlocked, with no message, so every palette was judged
  without the lock. A second click works.
- It happened every time, with a new role or an old one, and with a tap on a phone. Unlocking is
  lost too, and with a fixed color the lock's menu doesn't open. Tab from the changed name leaves
  nothing focused, so Space doesn't lock it either.

**5. Locking one role to a new fixed color makes another borrow it, to undo what a swap moved.**

- Input: start from "Shop with a footer", choose Harbor Morning, and give Sign-up #21657f. Footer
  becomes #dce8ea, with Footer text #12293b. Add Black, which changes nothing. Lock Heading to it.
- Right answer: only Heading changes, since it isn't on the footer and every target is then met.
  README.md says that "a color that's fixed after a swap isn't borrowed to put back a role that the
  swap moved", and the owner has settled that such a color keeps the look.
- What happened: the pale footer turned black. Footer borrowed #000000, and Footer text went back to
  #f7f4ec, its color before the swap. It was the same after a reload.
- It also happens with no lock to Black, once the palette needs Black elsewhere. In place of the
  last step, set the brand color to #1877f2. Only Button label has to borrow, but Footer does too.
- On that template, 32 palettes have a swap and a lock that end in needless borrowing like this.
  None does on "Landing page".

### For the owner to decide

- **Many hand-written HSL colors come back with decimals.** #b30000 is `hsl(0 100% 35%)`, but is
  given as `hsl(0 100% 35.1%)`, and #ff8c1a as `hsl(30 99.9% 55%)`. That's README.md's rule about
  halfway channels, which keeps the colors exact. It affects 84 of the 228 fully saturated colors
  whose hue is a multiple of 30 and lightness a multiple of 5. The ticket prefers whole numbers.
- **Leaving the tab halfway through a hex code makes it the brand color.** Type #005, look at
  another tab for the rest, come back and type 0a0. The brand color is #000055, and the page says
  that "#0000550a0" isn't a hex code.
- **Lowering a target can take away a swap that's showing.** Start from "Just text on a page",
  choose Racing Green, and set the target to 1.1. Give Body text #e3d6ae, Page #e3d6ae, and then
  Page #1d5c43. At 4.5, Body text has her #e3d6ae again. Back at 1.1 it's #0d261d, which she never
  picked. It follows from the rule that an earlier swap waits until its role has to move.
