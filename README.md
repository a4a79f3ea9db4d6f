# The Weathered Stone Face

A deduction puzzle on a canvas. A face was carved in a mountainside, from veins of soft, medium and hard rock. From a few dates on which blocks fell, and two later outlines, you work out the rock of every vein. Then you watch the face soften through the years.

    stet run --watch    # serves it at http://127.0.0.1:8080
    stet release        # writes the site to site/dist

It's written in Stet, whose pages are experimental. It has only been tried in Chromium. Running it needs Node 22.15 or later, and its tests need Chromium too.

## How to play

- **Choose a block,** by pointer or arrow keys. The notebook charts the winters in which each of its sides was exposed, and the wear that adds up to.
- **Label its vein** Soft, Medium or Hard (S, M, H). The dates that follow from your labels are penciled in, and they tell you about the blocks behind. A wrong label isn't flagged until you ask, though it may pencil in a date that the record rules out. The blocks behind it are still worked out from the record.
- **Cross out** a rock that an unlabeled vein can't be (Shift with S, M or H). The charts, the penciled dates and the slider follow.
- **Suppose** a rock (1, 2 or 3, from soft to hard) to open a trial. What you change in it is hatched on the face, until you **Keep** it (K), **Drop** it (D) or **Rule it out** (R).
- **Hint** lays out the winters that force one vein. **Check** shows the first block at which your labels and crosses break the record.
- **Why?** beside a bar of a hint or a check opens that neighbor's winters, and frames it on the face. Press it again to close them.
- **The slider** shows the face after any winter, as far as that's known. Once you've solved it, the film runs for up to 30 winters.
- **Faces** has six carvings, from easy to hard. Each can be given new veins as often as you like, and "First puzzle" brings back its hand-picked one. Your progress is kept in the browser, and shared by its tabs. If a tab has missed another's work on the same face, your next press there only brings it up to date.
- **Copy link,** in Faces or on a solved face, gives a link to the open puzzle, to send to a friend or to come back to.

## The rules

1. Each winter, a block takes one whole point of wear for every exposed side. It falls when its wear reaches its hardness, which is 2, 4 or 6.
2. A winter's falls happen together, so the sides that they uncover wear from the next winter.
3. Every block is in one connected vein, and a vein is all one rock.
4. Just one labeling fits the dates, the outlines and the given veins.
5. A vein is given if its hardness leaves no evidence, or too little to settle it.
6. A hint's answer is forced by the winters that it shows.
7. In a hint or a check, a bar offers "Why?" just when its chart relies on a limit to that neighbor's fall which neither the record nor the step before gives. A penciled date is no exception.
8. "Why?" opens one sentence and one chart, under the chart that it was asked from. They add up, and force the limit as the bar states it, in the direction that's relied on. In a hint, all that they say is true.
9. There, a labeled or given block is taken as its rock, and any other gets the benefit of the doubt. A hint sets aside wrong labels, all crosses and the vein that it's about. A check takes the labels and crosses as they stand, and a sentence that relies on a cross names it.
10. The new chart's bars offer "Why?" by the same rule. Every chain ends, and rests on nothing but open air, the record, and the labels and crosses that it names.
11. Every "Why?" begins closed, and closing one closes any that were opened from it. While its chart is open, a block is marked on the face, undimmed. Asking changes nothing else, and isn't counted.
12. No single press throws away a puzzle that has your labels or crosses. "Start over", "First puzzle", both buttons for new veins and a link to another puzzle ask first, just when it has some. A yes counts only for the puzzle and the work that were there when you were asked. "First puzzle" is disabled while that puzzle is open, and a face that was once solved stays marked so.
13. A hint or a check dims only rock, and never a date or an outline. Pressing either brings its heading and first chart into view.
14. An unlabeled vein can have one rock crossed out. Crossing out a second labels it with the third, and the first cross stays underneath. A label hides its vein's cross, which counts for nothing until the label is erased. Labeling a vein with its crossed-out rock removes the cross.
15. With soft crossed out, a vein is at least medium, and with hard crossed out, at most medium. Crossing out medium narrows nothing. Only labeled blocks get penciled dates, and the tally counts only labels.
16. While your labels and crosses are right, every range and penciled date is true, and Check finds no clash.
17. For a hint, a vein whose true rock is crossed out ranks with the wrongly labeled ones. Its hint says that the cross is wrong.
18. Supposing a rock labels an unlabeled vein, and opens a trial. The rock can't be one that's crossed out, and there's one trial at a time. In it, the supposed vein can't be changed, Hint is disabled, and nothing is flagged until you press Check.
19. "Keep" ends a trial and changes nothing else. "Drop" gives back exactly the labels and crosses that you had before it, whatever you did in between. "Rule it out" drops it, and then crosses out the supposed rock, on your word. Solving the face ends a trial for good.
20. Each cross, supposition and end of a trial is one step of Undo. Crosses and an open trial are saved with their face, and a cross marks it Begun.
21. Neither a cross nor the look of a trial hides a date or an outline, and neither needs color to be read.
22. A puzzle's number is the one that its veins are laid from, 0 to 999999999. Its link is the page's own address with `?face=wolf&puzzle=41`, and holds nothing but the face and the number.
23. A link opens the same face, veins, dates and outlines for everyone. From then on that's the face's puzzle, and is saved like any other.
24. A link is bad if it has just one of the two parts, an unknown face, or a number that isn't plain digits in range. The page then opens as usual, changes nothing, and says "That link isn't a puzzle." Other parts of an address are ignored.
25. On a phone, or in any window narrow enough to have the notebook under the face, Cross out and Suppose are put away while a hint or a check shows. Choosing a block brings them back.
26. Tabs on different faces never undo each other's puzzles, work or Solved marks. Saves from earlier versions of the page open with everything in them.
27. The face last played is the one that most recently, in any tab, was chosen in Faces, opened by a link, or had its labels, crosses or trial changed. A reload shows it, and declining a link goes back to it. A tab that's already open stays on its own face.
28. No ring or frame hides a date or an outline, and you can still see which block it marks.
29. In a high-contrast theme (forced colors), exposed, perhaps exposed and covered winters look different from one another, and match the key. The marked winter shows, and each swatch matches its rock on the face.

Where the brief was silent, I decided these:

- The seams between veins are visible. Neighboring veins may be of the same rock.
- The sky is above and to the left, and the eye's hollow counts as air. The mountain to the right and below never weathers.
- Only wear brings a block down, so one can stand after all its neighbors have gone.
- The record ends at the second outline. "No evidence" means that another rock in that vein would have left every fall up to then unchanged.
- A "Why?" chart's bars state no more than it needs. If it ends at winter 4, a neighbor that lasts until winter 7 "falls in 4+". Otherwise two neighbors could each be the reason for the other, without end.
- Several "Why?" charts can be open at once. The newest comes straight under the chart that it was asked from, and each is headed by its bar's words and the blocks that led to it.
- A vein shows its cross once, as the rock's initial struck through, on an undated block. If all its blocks are dated, the cross hangs from a corner.
- Check's heading says "A label or cross is wrong" when a cross is showing, and "A label is wrong" when none is.
- A vein is hatched while it shows another label or cross than before the trial, so one that was erased is hatched too.
- In a trial, the notice that every vein is labeled but doesn't fit is held back, since nothing is flagged until you ask.
- A saved trial that couldn't have come about, as in a save that was changed by hand, is taken to have been kept.
- A link to the puzzle that its face already has keeps your work on it, even if it's solved.
- If a link would erase your work (rule 12), the page shows that work and asks. Declining changes nothing.
- If another tab changes the puzzle or its work while you're being asked, "Erase" erases nothing, and a notice says why. A button then has to be pressed again. A link starts afresh by itself, so it keeps the work on its own puzzle, and asks about the work on any other.
- "On to…" counts as choosing a face (rule 27), and so does giving it another puzzle. A hint, a check and the film don't make it the face last played.
- Once a link has been dealt with, the address goes back to the page's plain one. If an address gives a part twice, the first counts.
- "Copied" and "That link isn't a puzzle." go by themselves, after 3 and 10 seconds. In Faces, the number and "Copy link" stay in view while the portraits scroll.
- A save that was changed by hand can have a number that's out of range. No link could open that puzzle, so "Copy link" is disabled.
- In a window too short for both a hint's heading and its first chart, the heading is the one in view. The page scrolls no farther than it has to, but on a phone that can take the top rows of the face out of the window, and on a small one all of it.

## Limits

- If two tabs change the same face at nearly the same moment, either change may stand, since a browser has no lock on its storage. While one of them is opening a link, that moment can last a few tenths of a second.
- Each face is saved by itself, where earlier versions saved all six together. Once this version has saved a face, a tab that's still running an earlier one no longer shares that face with it.
- If the browser resets its graphics, the face goes blank until something redraws it, such as a tap on a block.

## What's proved

These hold for every carving and puzzle number. They're about the values that the page works out. No proof says what the screen shows, or that the page passes the right values in.

**The puzzle**

- **The law (rules 1 and 2).** Each winter, a block's wear grows by the number of sides that were open when the winter began. It falls in the first winter that its wear reaches its hardness (weather.stet, grid.stet).
- **The veins (rule 3)** cover just the stone, and each is connected (veins.stet, puzzle.stet).
- **There's one answer (rule 4).** It fits the record and the givens, and no other labeling does. The record holds only dates and the two outlines (puzzle.stet, survey.stet).
- **A vein is given (rule 5)** just when another rock there would have changed no fall up to the second outline (puzzle.stet).

**Hints and checks**

- **There's a hint until the face is solved,** whatever you've labeled or crossed out. It names the true rock of a vein that you don't yet have right, and a block in that vein. If a vein with a wrong label or cross can be argued yet, the hint is about such a vein (rule 17, attempt.stet).
- **A hint's steps rule out both other rocks (rule 6).** They begin in the hinted vein, go from neighbor to neighbor with no gap, and end at odds with the record. Each uses only the step before, the rock that's being tried, your right labels, and true limits on when its neighbors fell. None uses a cross (argument.stet, deduction.stet, attempt.stet).
- **Check** finds no clash while your labels and crosses are right (rule 16). It always finds one if every vein is labeled and a label is wrong, but until then it can miss a mistake. What it finds is at odds with the record (attempt.stet, argument.stet).
- **A bar offers "Why?" (rule 7)** just when its chart relies on more about that neighbor than the record or the step before gives. It asks about just the limit that was relied on (reason.stet, chart.stet).
- **An answer to "Why?" forces its limit (rules 8 to 10).** It needs only the record, open air, its own block's label or cross, and the limits that it offers "Why?" for in turn. Those are about earlier winters, so every chain ends. With no wrong label or cross, as in a hint, all those limits are true (reason.stet, chart.stet).
- **The charts of hints, checks and answers add up.** The total starts from nothing, and grows each winter by the number of bars that aren't covered. A chart of "Wear, at most" has a bar for each neighbor, unless the record alone says that it still stood (chart.stet).
- **A sentence says what it assumes.** Unless its rock is the one that a hint is trying, it begins "Being…" for a labeled block, "With … crossed out" for one whose cross bears on the count, and otherwise "Even if…". The closing "But…" truly quotes a date or an outline that rules the fall out (wording.stet).

**Your work**

- **Ranges and penciled dates are true** while your labels and crosses are right (rule 16, proofs/attempt.stet).
- **Even a wrong label** pencils in only a winter that its rock could have fallen in, given its neighbors' ranges. If those leave just one winter, up to the second outline, that one is penciled in (estimate.stet).
- **The labels** never differ from a given. A face counts as solved just when they all match the answer, and it then has no trial and takes no more moves (attempt.stet, moves.stet).
- **Labeling, crossing out, supposing and ending a trial (rules 14, 18 and 19)** are allowed just when those rules say, do just what they say, and don't panic. The supposed vein keeps its rock while the trial is open (moves.stet, attempt.stet).
- **Drop (rule 19)** gives back exactly the labels and crosses from before the trial, hidden crosses included, whatever you did in it short of solving the face (moves.stet, proofs/attempt.stet).
- **Replacing a puzzle (rule 12)** that has your labels or crosses needs a yes from you, and the yes counts only if the tab still has the face, the puzzle and the work that it asked about (session.stet, attempt.stet).
- **Saving a face** changes nothing if its save differs from the tab's own copy, and never takes off its Solved mark (saving.stet). That doesn't cover two tabs that save the same face together (see Limits). That other faces are left alone is only tested.

**Links**

- **A link (rule 22)** is the page's address, less any query or fragment, with just the face and the number. Every puzzle from 0 to 999999999 has one, and it's read back as that same face and number (link.stet). That they then open the same puzzle for everyone (rule 23) is only tested.
- **A link is good (rule 24)** just when its face is one of the six and its number is plain digits in range. With neither part it's no link, and otherwise it's bad (link.stet).

Making a puzzle, and finding a hint or a clash, are proved to end without a panic, given enough memory and stack. The other claims are about calls that return. The proofs take Stet's own libraries on trust, including that the random library accepts three positive weights.

The claims are in site/src/rules, apart from those in wording.stet, chart.stet, saving.stet and session.stet.

## What's checked at run time

Indexes, ranges and `require` lines that the compiler can't prove are guarded. The page also panics if a face's drawing isn't a rectangle, or if a step or an answer that it puts into words is about air.

## What's only tested

- That the hardnesses are 2, 4 and 6, and which edges are sky. The claims take both from the code.
- That a puzzle keeps only a few dates, and that a saved seed or a link still makes the same puzzle, on fixed seeds. One link's face is compared by its pixels in a second browser, though both are Chromium.
- Copying the open puzzle's link, and showing it if the browser refuses. Picking the two parts out of an address that the page didn't write, and what opening a link does to the saves, the address and other tabs (rules 22 to 24). These are tested by example.
- That all four buttons and a link wait for a yes that counts (rule 12), and that every key and button saves in the way that's proved.
- That tabs on different faces don't undo each other, and that an old save opens whole (rule 26). Each kind of save is tried against a tab that hasn't seen it, and test/tabs.mjs races real tabs.
- Which face was last played (rule 27), for each kind of press. Back is tried in test/tabs.mjs.
- That a cross narrows the ranges and the counts (rule 15). The proofs would still pass if it narrowed nothing.
- That a step's sentence and chart stop at the winter that settles it. The proofs would still pass if both stopped a winter short.
- That Check's clash is the first one, for full labelings on generated seeds. Beyond putting a mistake first, which hint comes first is tested by example. So is that a hint says when a cross is wrong, and waits for a trial to end.
- The rest of the sentences of hints and answers, such as the rock that they name, the limits written on the bars, and a chosen block's own chart. They're read against the true falls, on generated seeds, with every "Why?" followed to its end.
- Opening and closing "Why?", where its answer goes, and its block's frame (rule 11). One chain is followed at least eight deep, at 320 pixels wide.
- The dimming, and what's scrolled into view or put away (rules 13 and 25).
- The evidence on the canvas. The dates are read on every face, and the penciled dates on two. They're read as the text that's handed to the canvas, while the inked figures are only compared with one another. Every seam, outline and pin is read by its pixels, on The Child alone.
- That no ring or frame covers a pixel of a date or an outline (rule 28), on one puzzle of each face, solved by hints (test/marks.mjs). That a chosen block's ring still shows is read on The Giant. That the figures can be read beside it was checked by eye.
- The charts, keys, swatches and words in a high-contrast theme (rule 29), with Chromium's emulation of a light and a dark one (test/contrast.mjs).
- The buttons and keys for crosses and trials, and that Undo, a reload and another tab give back all your work (rule 20), by example. The moves are also compared with a plain model, on generated runs.
- Which veins are hatched, and which initial is written where (rule 21). On The Giant at 320 pixels wide, the hatching is read by lightness alone, and the plaques and the first outline by their pixels. That the initials can be read there was checked by eye.
- That the canvas's figures and the charts' totals have room, in windows from 320 pixels wide and 260 high.
- That another tab's save clears Undo, the hint and the film only if it changes this puzzle, or its labels, crosses or trial.
- All else that the page draws and does: the colors and counts, the "Label it" button, the film, the keys, touch, saving, and two tabs at once. Snow, cracks and scenery were checked by eye.

## The code

| In site/src | What's there |
|-|-|
| rules/ | The law, the puzzle maker, the reasoning, the player's moves and links, with no vars or views. Start at weather.stet |
| rules/proofs/ | The lemmas behind the claims on givens, on Check, on there always being a hint, and on crosses and trials |
| paint/ | The canvas, painted from a plain description of the scene |
| session.stet, asking.stet, film.stet | The state of play |
| saving.stet, slots.stet | What's saved, and under which keys |
| sharing.stet | Copying a link, and following one |
| chart.stet, wording.stet | The notebook's charts and sentences |
| The rest | The views, from app.stet down |

The scripts in test/ drive the built site in Chromium, for what a page test can't do. `stet test --scripts` runs them.

It uses Stet's look, icons, dialogs, toasts, tooltips, shortcuts and extra/undo. It leaves three parts that might have fitted. The chart of winters isn't an extra/data_table, since it's a diagram of bars over time, with no records to sort or filter. The face isn't in an extra/zoomable, since it always fits the canvas and the arrow keys are needed to choose blocks. The answers to "Why?" aren't an extra/tree_view, since each is a sentence and a chart rather than a row, and indenting them would leave a deep one no room on a phone.
