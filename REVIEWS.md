# Reviews

## 2027-01-09, of ae5e555

I found three bugs, all where a link meets another tab or the Back button. I found none in the puzzles, hints, checks, crosses or trials.

### Bugs, worst first

Each begins in Chromium with nothing saved.

**1. A link's question, left open, erases the work on a puzzle that it doesn't name.**

- Input: On The Child, label C3 hard. Open `?face=child&puzzle=3` in two tabs, one after the other. Both ask "Erase your labels on The Child? The link opens no. 3 in place of no. 20, which you've begun." In the second tab, press Erase, and label five veins of no. 3. Go back to the first tab, which still asks about no. 20, and press Erase.
- Right answer: No. 3 keeps its five labels. The player agreed to give up no. 20, and README.md says that a link to the puzzle that its face already has keeps your work.
- What it did: Both tabs went from 5 of 12 veins labeled to 0 of 12. The save is empty, and Undo is disabled.
- Likewise, if the second tab opens `?face=child&puzzle=0` and labels that, the first tab's Erase throws away no. 0 while it names no. 20. A question from "Start over" on no. 20, left open, also erased the labels that another tab then put on no. 3.

**2. Links that are opened together show the wrong puzzle, and say nothing. A link that's loading can also lose another tab's label.**

- Input: Open `?face=wolf&puzzle=41` and `?face=queen&puzzle=7` in two background tabs at once, as opening a folder of bookmarks would. Then look at Faces in each.
- Right answer: The Wolf, no. 41, and The Queen, no. 7. By rule 23 and the ticket, a link opens the same puzzle for everyone, and that's then the face's own.
- What it did: One tab showed its face's first puzzle, The Wolf, no. 5, or The Queen, no. 2. There was no notice, and the link was gone from its address. That happened in 23 of 24 tries with the tabs 0 to 100 ms apart, and in none of 24 from 200 ms on. With three links at once, two were lost in each of 20 tries.
- Likewise, choose C3 on The Child, open `?face=giant&puzzle=3` in a background tab, and press H 100 or 200 ms later. The label should stay, but The Child ended with none, in 8 of 8 tries. README.md had allowed only for two saves "within a few milliseconds".

**3. A reload shows the last face that a link opened, and not the one that was last played.**

- Input: Open the page, and then `?face=wolf&puzzle=41` in the same tab. Press the browser's Back, which shows The Child. Label C3 hard and E1 medium, and reload.
- Right answer: The Child, with 2 of 11 veins labeled. Rule 23 and the ticket say that a reload shows whatever was last played.
- What it did: It showed The Wolf, on which nothing was played. The Child's labels are still saved.
- It's the same if the link opens in a second tab, which is closed before you play on in the first. Declining a later link then also goes to The Wolf, though README.md says that it goes back to the face that you last played.

### For the owner to decide

- A face holds one puzzle. If that has no labels or crosses, a link replaces it without asking, even while another tab is showing a hint on it. New veins are then lost, unless their number was noted. Should a link ask, or name the number that it replaced?
- Erased work can't be got back. A puzzle's link brings back its veins, but not its labels, even if it was solved.
- At 320 by 568, The Child's first hint scrolls its own block, C3, out of the window. README.md allows that, and the ticket's 390 by 800 is right.

### What I tried

All but the first of these were on the built site in Chromium.

- 3,006 puzzles, 501 of each face, against a separate model of the law. Every date and outline fit, and each had 8 to 17 dates. On 150 of them, the givens were just the veins that leave no evidence.
- 86 puzzles opened by link, in six sizes of window. Each got random labels and crosses, a trial with a reload and Drop, and a check, and was then solved by hints. About 1,400 hints named the true rock. About 9,000 charts added up, and in hints each "Why?" was true and answered its bar.
- 32 odd addresses: escapes, signs, 400 digits, other scripts' digits, repeated parts, and a link inside another part or a fragment.
- Copying on a plain http site, and when the browser refuses. Storage that's full, blocked, cut short or changed by hand. A frozen tab.
- Keys with Caps Lock, with Ctrl or Alt, in dialogs and on the slider. Double clicks on the buttons that erase. The count of blocks in all 30 winters of a solved Giant.

## 2027-01-09, a second review, of 5a81119

I looked where the first review didn't: at what's really drawn, at touch, and at the browser's settings. I found three more bugs, all in what's shown. None loses work or gives a wrong answer. The code hasn't changed since the first review, so its bugs 1 to 3 stand, and are worse than these.

### Bugs, worst first

Each begins in Chromium with nothing saved.

**4. In a high-contrast theme, every chart's bars are blank.**

- Input: Turn on forced colors, as Windows' contrast themes do. I used DevTools' `forced-colors: active`. Press Hint on The Child. Then choose E4 on The Queen.
- Right answer: Each chart shows the winters in which each side was exposed. SPEC.md says that a hint lays those out.
- What it did: Exposed, perhaps exposed and covered winters all looked like empty background, in both the light and the dark theme. So did the mark for when the block fell, and the chart's key. Only the words and figures were left. The Soft, Medium and Hard buttons also lost their swatches' colors, which tell the rocks on the face apart.

**5. A hint or a check paints over the outline that it quotes.**

- Input: At 1280 by 800, open `?face=child&puzzle=27`. B7 stands alone in a square of the white outline. Choose B7, and press Hint.
- Right answer: The square stays clear, since the hint rests on it: "But B7 stood in the outline of winter 3." By rule 13, a hint dims only rock, and never a date or an outline.
- What it did: The pink ring covered the whole square, but for a speck at each corner. It's the same with the dashed outline at D6 of no. 25.
- Likewise, on The Giant's first puzzle, label I9's vein soft and press Check. It says "But J9 stood in the outline of winter 12", and its ring hides that outline at J9. At 320 by 568, it also covers the edges of J9's penciled 12.

**6. The face goes blank if the browser restarts its graphics.**

- Input: Open the page, and end Chromium's GPU process. I used DevTools' `Browser.crashGpuProcess`, in place of a driver's reset.
- Right answer: The face is drawn again, as the rest of the page is. The browser gave the canvas back, and sent `contextrestored`.
- What it did: The canvas was still empty ten seconds later, with no notice. Tapping where a block had been brought it back.

### For the owner to decide

- A cross that hangs from a corner can seem to be another vein's. On `?face=child&puzzle=29`, cross out soft on D3. The S lies mostly on the vein of D2 and E2. Its center is on another vein in 9 of 6,000 puzzles, and in none of the first ones.
- Holding Shift and S turns the cross on and off with each repeat of the key, so it can end either way.
- With a Russian layout, the S key labels nothing. Should the shortcuts go by a key's place there?
- A face stays marked Begun after its only label is undone.
- The page scrolls sideways in a window 280 pixels wide, and at 390 if the browser's type is set to 24 pixels.

### What I tried

All of it was on the built site in Chromium. Touch, phones and key layouts were emulated.

- 91 random games, of about 6,300 steps in all, by touch, mouse and keys, in windows from 320 by 568 to 1920 by 1080. After each step, the save was compared with a separate model of labels, crosses, trials, Undo and Redo. The only difference was one dropped tap, the third of three in quick succession. It counted when they were 300 ms apart, so I put it down to Stet's guard against double presses.
- In those games, with wrong labels and crosses among the right ones, about 4,400 charts of a chosen block and the slider's counts matched a separate model. About 980 answers to "Why?", in checks as well as hints, named the right rock and answered their bar.
- About 1,000 hints and checks. Each brought its heading into view, and its first chart too where there was room.
- All six faces in 20 sizes of window. The title and its buttons never cover a block. In 6,000 puzzles, no two crosses hang from one corner.
- Double presses on "Label it" and "On to", Enter held on "New veins", keys after the pressed button is disabled, and taps on the face that close a hint.
- Solving The Child while its film plays, and watching to the end. A save in the form from before crosses. Back and Undo after a link has replaced the same face's puzzle.
- Links at `/index.html` and `//`. With the processor slowed six times, a link to The Giant opened in 2.4 seconds.
