# Reviews

## 2027-01-09, of ae5e555

I found three bugs, all where a link meets another tab or the Back button. I found none in the puzzles, hints, checks, crosses or trials.

### Bugs, worst first

Each begins in Chromium with nothing saved.

**1. A link's question, left open, erases the work on a puzzle that it doesn't name.**

- Input: On The Child, label C3 hard. Open `?face=child&puzzle=3` in two tabs, one after the other. Both ask "Erase your labels on The Child? The link opens no. 3 in place of no. 20, which you've begun." In the second tab, press Erase, and label five veins of no. 3. Go back to the first tab, which still asks about no. 20, and press Erase.
- Right answer: No. 3 keeps its five labels. The player agreed to give up no. 20, and README.md says that a link to the puzzle that its face already has keeps your work.
- What it did: Both tabs went from 5 of 12 veins labeled to 0 of 12. The save is empty, and Undo is disabled.
- Likewise, if the second tab opens `?face=child&puzzle=0` and labels that, the first tab's Erase throws away no. 0 while it names no. 20. A question from "Start over" on no. 20, left open, also erased the labels that another tab then put on no. 3.

**2. Links that are opened together show the wrong puzzle, and say nothing. A link that's loading can also lose another tab's label.**

- Input: Open `?face=wolf&puzzle=41` and `?face=queen&puzzle=7` in two background tabs at once, as opening a folder of bookmarks would. Then look at Faces in each.
- Right answer: The Wolf, no. 41, and The Queen, no. 7. By rule 23 and the ticket, a link opens the same puzzle for everyone, and that's then the face's own.
- What it did: One tab showed its face's first puzzle, The Wolf, no. 5, or The Queen, no. 2. There was no notice, and the link was gone from its address. That happened in 23 of 24 tries with the tabs 0 to 100 ms apart, and in none of 24 from 200 ms on. With three links at once, two were lost in each of 20 tries.
- Likewise, choose C3 on The Child, open `?face=giant&puzzle=3` in a background tab, and press H 100 or 200 ms later. The label should stay, but The Child ended with none, in 8 of 8 tries. README.md had allowed only for two saves "within a few milliseconds".

**3. A reload shows the last face that a link opened, and not the one that was last played.**

- Input: Open the page, and then `?face=wolf&puzzle=41` in the same tab. Press the browser's Back, which shows The Child. Label C3 hard and E1 medium, and reload.
- Right answer: The Child, with 2 of 11 veins labeled. Rule 23 and the ticket say that a reload shows whatever was last played.
- What it did: It showed The Wolf, on which nothing was played. The Child's labels are still saved.
- It's the same if the link opens in a second tab, which is closed before you play on in the first. Declining a later link then also goes to The Wolf, though README.md says that it goes back to the face that you last played.

### For the owner to decide

- A face holds one puzzle. If that has no labels or crosses, a link replaces it without asking, even while another tab is showing a hint on it. New veins are then lost, unless their number was noted. Should a link ask, or name the number that it replaced?
- Erased work can't be got back. A puzzle's link brings back its veins, but not its labels, even if it was solved.
- At 320 by 568, The Child's first hint scrolls its own block, C3, out of the window. README.md allows that, and the ticket's 390 by 800 is right.

### What I tried

All but the first of these were on the built site in Chromium.

- 3,006 puzzles, 501 of each face, against a separate model of the law. Every date and outline fit, and each had 8 to 17 dates. On 150 of them, the givens were just the veins that leave no evidence.
- 86 puzzles opened by link, in six sizes of window. Each got random labels and crosses, a trial with a reload and Drop, and a check, and was then solved by hints. About 1,400 hints named the true rock. About 9,000 charts added up, and in hints each "Why?" was true and answered its bar.
- 32 odd addresses: escapes, signs, 400 digits, other scripts' digits, repeated parts, and a link inside another part or a fragment.
- Copying on a plain http site, and when the browser refuses. Storage that's full, blocked, cut short or changed by hand. A frozen tab.
- Keys with Caps Lock, with Ctrl or Alt, in dialogs and on the slider. Double clicks on the buttons that erase. The count of blocks in all 30 winters of a solved Giant.
