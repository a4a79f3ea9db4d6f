# The Weathered Stone Face

This is a deduction puzzle for one player, in a web page. A face was carved in a mountainside, from veins of soft, medium and hard rock, and the winters have worn it away. From a few dates on which blocks fell, and two later outlines, you work out the rock of every vein. You never need to guess. Then you watch the face soften through the years.

## Run it, and work out a first vein

You need Stet and Node 22.15 or later. Stet's pages are experimental, and this one has only been tried in Chromium. Run this in the project's folder:

    stet run --watch

1. Open http://127.0.0.1:8080. A first visit shows The Child, with "0 of 11 veins labeled". Dark seams part the face into veins, and each vein is all one rock.
2. Click block C3, the leftmost in row 3. It's marked 3, and the notebook says "C3 fell in winter 3." Under that is a chart of the winters in which each of its sides was exposed, drawn here with a `#`:

       Winter                    1  2  3
       Top     open air          #  #  #
       Left    open air          #  #  #
       Right   D3 falls in 3     .  .  .
       Bottom  C4 falls in 4–5   .  .  .
       Wear                      2  4  6

3. Work out its rock. A block takes a point of wear each winter for every exposed side. Soft rock falls at 2 points, medium at 4 and hard at 6. C3 still stood with 4 points after winter 2, so it can only be hard.
4. Press **Hard**. The whole vein, from C3 down to C6, turns blue-gray, and the notebook says "1 of 11 veins labeled". A 5 is penciled on C4, which is the winter that it must have fallen in. Such dates tell you when the blocks behind were uncovered.

## How to play on

- **Choose a block** by pointer or arrow keys, and **label its vein** Soft, Medium or Hard (S, M, H). A wrong label isn't flagged until you ask, though it may pencil in a date that the record rules out. The blocks behind it are still worked out from the record.
- **Cross out** a rock that a vein can't be (Shift with S, M or H). The charts, the penciled dates and the slider follow.
- **Suppose** a rock (1, 2 or 3, from soft to hard) to open a trial. What you change is hatched, until you **Keep** it (K), **Drop** it (D) or **Rule it out** (R).
- **Hint** lays out the winters that force one vein. **Check** shows the first block at which your work breaks the record. In either, **Why?** opens a neighbor's winters, and a second press closes them.
- **The slider** shows the face after any winter, as far as that's known. On a solved face, the film runs for up to 30 winters.
- **Faces** has six carvings, from easy to hard. Each can be given new veins as often as you like, and "First puzzle" brings back its hand-picked one.
- **Copy link,** in Faces or on a solved face, gives a link to the open puzzle.

## The rules

The numbered rules were asked for. The bullets under them are what I decided where the brief was silent.

### The puzzle

1. Each winter, a block takes one whole point of wear for every exposed side. It falls when its wear reaches its hardness, which is 2, 4 or 6.
2. A winter's falls happen together, so the sides that they uncover wear from the next winter.
3. Every block is in one connected vein, and a vein is all one rock.
4. Just one labeling fits the dates, the outlines and the given veins.
5. A vein is given if its hardness leaves no evidence, or too little to settle it.

- The sky is above and to the left, and the eye's hollow counts as air. The mountain to the right and below never weathers. Only wear brings a block down, so one can outlast all its neighbors.
- The seams between veins are visible. Neighboring veins may be of the same rock.
- The record ends at the second outline. "No evidence" means that another rock in that vein would have left every fall up to then unchanged.

### Crosses and trials

6. An unlabeled vein can have one rock crossed out. Crossing out a second labels it with the third, and the first cross stays underneath. A label hides its vein's cross, which counts for nothing until the label is erased. Labeling a vein with its crossed-out rock removes the cross.
7. With soft crossed out, a vein is at least medium, and with hard crossed out, at most medium. Crossing out medium narrows nothing. Only labeled blocks get penciled dates, and the tally counts only labels.
8. While your labels and crosses are right, every range and penciled date is true, and Check finds no clash.
9. Supposing a rock labels an unlabeled vein, and opens a trial. The rock can't be one that's crossed out, and there's one trial at a time. In it, the supposed vein can't be changed, Hint is disabled, and nothing is flagged until you press Check.
10. "Keep" ends a trial and changes nothing else. "Drop" gives back exactly the labels and crosses that you had before it, whatever you did in between. "Rule it out" drops it, and then crosses out the supposed rock, on your word. Solving the face ends a trial for good.
11. Each cross, supposition and end of a trial is one step of Undo.

- A vein shows its cross once, as the rock's initial struck through, on an undated block. If all its blocks are dated, the cross hangs from a corner.
- A vein is hatched while it shows another label or cross than before the trial, so one that was erased is hatched too.
- A trial also holds back the notice that every vein is labeled but doesn't fit.

### Hints, checks and "Why?"

12. A hint's answer is forced by the winters that it shows. For a hint, a vein whose true rock is crossed out ranks with the wrongly labeled ones, and its hint says that the cross is wrong.
13. In a hint or a check, a bar offers "Why?" just when its chart relies on a limit to that neighbor's fall which neither the record nor the step before gives. A penciled date is no exception, and nor is a chart that "Why?" has opened.
14. "Why?" opens one sentence and one chart, under the chart that it was asked from. They add up, and force the limit as the bar states it, in the direction that's relied on. In a hint, all that they say is true. Every chain of them ends, and rests on nothing but open air, the record, and the labels and crosses that it names.
15. There, a labeled or given block is taken as its rock, and any other gets the benefit of the doubt. A hint sets aside wrong labels, all crosses and the vein that it's about. A check takes the labels and crosses as they stand, and a sentence that relies on a cross names it.
16. Every "Why?" begins closed, and closing one closes any that were opened from it. While its chart is open, a block is framed on the face, undimmed. Asking changes nothing else, and isn't counted.

- Check's heading says "A label or cross is wrong" when a cross is showing, and "A label is wrong" when none is.
- A "Why?" chart's bars state no more than it needs. If it ends at winter 4, a neighbor that lasts until winter 7 "falls in 4+". Otherwise two neighbors could each be the reason for the other.
- Several "Why?" charts can be open at once. The newest comes straight under the chart that it was asked from, and each is headed by its bar's words and the blocks that led to it.

### What stays in sight

17. No ring, frame, cross or hatching hides a date or an outline, and a hint or a check dims only rock. You can still see which block a ring or a frame marks, and crosses and hatching can be read without color.
18. Pressing Hint or Check brings its heading and first chart into view. On a phone, or wherever the notebook is under the face, Cross out and Suppose are put away while it shows. Choosing a block brings them back.
19. In a high-contrast theme (forced colors), exposed, perhaps exposed and covered winters look different from one another, and match the key. The marked winter shows, and each swatch matches its rock on the face.

- In a window too short for both the heading and the chart, the heading is the one in view. The page scrolls no farther than it has to, but on a phone that can take the top rows of the face out of the window, and on a small one all of it.

### Saves and tabs

20. Your labels, crosses and open trial are saved with their face in the browser, and shared by its tabs. A cross marks a face Begun, as a label does, and a face that was once solved stays marked so. Tabs on different faces never undo each other's puzzles, work or Solved marks. Saves from earlier versions of the page open with everything in them.
21. No single press throws away a puzzle that has your labels or crosses. "Start over", "First puzzle", both buttons for new veins and a link to another puzzle ask first, just when it has some. A yes counts only for the puzzle and the work that were there when you were asked. "First puzzle" is disabled while that puzzle is open.
22. The face last played is the one that most recently, in any tab, was chosen in Faces, opened by a link, or had its labels, crosses or trial changed. A reload shows it, and declining a link goes back to it. A tab that's already open stays on its own face.

- If a tab has missed another's work on the same face, your next press there only brings it up to date. Another tab's save clears Undo, the hint and the film only if it changes this puzzle, or its labels, crosses or trial.
- If another tab changes the puzzle or its work while you're being asked, "Erase" erases nothing, and a notice says why. A button then has to be pressed again, and a link starts afresh by itself.
- "On to…" counts as choosing a face, and so does giving it another puzzle. A hint, a check and the film don't make it the face last played.
- A face stays Begun when its last label is taken off, though there's then nothing to ask about.
- In a save that was changed by hand, a trial that couldn't have come about is taken to have been kept. If its number is out of range, "Copy link" is disabled, since no link could open it.

### Links

23. A puzzle's number is the one that its veins are laid from, 0 to 999999999. Its link is the page's own address with `?face=wolf&puzzle=41`, and holds nothing else. It opens the same face, veins, dates and outlines for everyone. From then on that's the face's puzzle, and is saved like any other.
24. A link is bad if it has just one of the two parts, an unknown face, or a number that isn't plain digits in range. The page then opens as usual, changes nothing, and says "That link isn't a puzzle." Other parts of an address are ignored.

- A link to the puzzle that its face already has keeps your work on it, even if it's solved. If a link would erase your work, the page shows that work and asks, and declining changes nothing.
- Once a link has been dealt with, the address goes back to the page's plain one. If an address gives a part twice, the first counts.
- "Copied" and "That link isn't a puzzle." go by themselves, after 3 and 10 seconds. In Faces, the number and "Copy link" stay in view while the portraits scroll.

## Limits

- If two tabs change the same face at nearly the same moment, either change may stand, since a browser has no lock on its storage. While one of them is opening a link, that moment can last a few tenths of a second.
- Earlier versions saved all six faces together. Once this version has saved a face, a tab that's still running an earlier one no longer shares that face with it.
- If the browser resets its graphics, the face goes blank until something redraws it, such as a tap on a block.

## What's proved

These hold for every carving and puzzle number. They're about the values that the page works out. No proof says what the screen shows, or that the page passes the right values in.

- **The puzzle keeps rules 1 to 5.** Blocks wear and fall by the law. The veins cover just the stone, and each is connected. The answer fits the record and the givens, and no other labeling does. The record holds only dates and the two outlines. A vein is given just when another rock there would have changed no fall up to the second outline.
- **There's a hint until the face is solved,** whatever you've labeled or crossed out. It names the true rock of a vein that you don't yet have right, and a block in that vein. If a vein with a wrong label or cross can be argued yet, the hint is about such a vein.
- **A hint's steps rule out both other rocks (rule 12).** They begin in the hinted vein, go from neighbor to neighbor, and end at odds with the record. Each uses only the step before, the rock that's being assumed, your right labels, and true limits on when its neighbors fell. None uses a cross.
- **Right work never misleads you (rule 8).** Even a wrong label pencils in only a winter that its rock could have fallen in, given its neighbors' ranges. If those leave just one winter, up to the second outline, that one is penciled in.
- **Check finds a clash if every vein is labeled and one is wrong,** but until then it can miss a mistake. What it finds is at odds with the record.
- **"Why?" is offered just when rule 13 says, and its answer forces the limit that was relied on.** It needs only the record, open air, its own block's label or cross, and limits that it offers "Why?" for in turn. Those are about earlier winters, so every chain ends. With no wrong label or cross, as in a hint, they're all true.
- **The charts of hints, checks and answers add up.** The total starts from nothing, and grows each winter by the number of bars that aren't covered. A chart of "Wear, at most" has a bar for each neighbor, unless the record alone says that it still stood.
- **A sentence says what it assumes.** Unless its rock is the one that a hint assumes, it begins "Being…" for a labeled block, "With … crossed out" for one whose cross bears on the count, and otherwise "Even if…". The closing "But…" truly quotes a date or an outline that rules the fall out.
- **Your moves are allowed just when rules 6, 9 and 10 say, and do just what they say.** That includes Drop giving back hidden crosses, whatever you did in the trial short of solving the face. No label differs from a given. A face counts as solved just when all its labels match the answer, and it then has no trial and takes no more moves.
- **The check before a puzzle is replaced (rule 21)** needs a yes if it has your labels or crosses. The yes counts only if the tab still has the face, the puzzle and the work that it asked about.
- **Saving a face** changes nothing if its save differs from the tab's own copy, and never takes off its Solved mark. That doesn't cover two tabs that save the same face together.
- **Every puzzle from 0 to 999999999 has a link,** which is the page's plain address with just the face and the number, and is read back as those. A link is good just when its face is one of the six and its number is plain digits in range. With neither part it's no link, and otherwise it's bad.

Making a puzzle, and finding a hint or a clash, are proved to end without a panic, given enough memory and stack. A move is proved not to panic. The other claims are about calls that return. The proofs take Stet's own libraries on trust, including that the random library accepts three positive weights.

Indexes, ranges and `require` lines that the compiler can't prove are checked at run time. The page also panics if a face's drawing isn't a rectangle, or if a step or an answer that it puts into words is about air.

## What's only tested

- **Puzzles.** The claims take the hardnesses, and which edges are sky, from the code, so only tests pin those down. Fixed seeds show that a puzzle keeps only a few dates, and that a save or a link still makes the same puzzle. One link's face is compared by its pixels in a second browser, though both are Chromium.
- **Crosses and trials.** The proofs would still pass if a cross narrowed nothing (rule 7), so that's tested by example. So are the buttons and keys, and that Undo, a reload and another tab give back all your work. The moves are also compared with a plain model, on generated runs.
- **Which hint or clash comes first.** That Check's clash is the first is tested for full labelings, on generated seeds. Examples cover the order of hints beyond putting a mistake first, that a hint says when a cross is wrong, and that it waits for a trial to end.
- **The rest of the sentences and charts.** The rocks that they name, the limits on the bars and a chosen block's own chart are read against the true falls, on generated seeds, with every "Why?" followed to its end. Only tests show that a step stops at the winter that settles it, and not one short.
- **Opening "Why?" (rule 16), and what's scrolled into view or put away (rule 18).** One chain is followed at least eight deep, at 320 pixels wide. Figures and totals are checked for room in windows from 320 pixels wide and 260 high.
- **The evidence on the canvas.** The dates are read on every face, and the penciled dates on two, as the text that's handed to the canvas. The inked figures are only compared with one another. Every seam, outline and pin is read by its pixels, on The Child alone.
- **That nothing hides it (rule 17).** test/marks.mjs checks every pixel of it under rings and frames, on one puzzle of each face. The dimming, which veins are hatched and where each cross goes are tested by example. On The Giant, tests read a chosen block's ring, and at 320 pixels wide the hatching's lightness and the plaques and first outline among crosses. That figures and initials can be read there was checked by eye.
- **High contrast (rule 19).** test/contrast.mjs uses Chromium's emulation of a light theme and a dark one.
- **Saves and tabs (rules 20 to 22).** Tests show that all four buttons and a link wait for a yes that counts, that every key and button saves in the way that's proved, and that old saves open whole. They also cover which face was last played, when another tab clears Undo, and that a save leaves the other faces alone. test/tabs.mjs races real tabs, and tries Back.
- **Using links (rules 23 and 24).** Examples cover copying one, showing it if the browser refuses, picking its parts out of an address that the page didn't write, and what opening it does to the saves, the address and other tabs.
- **All else that the page draws and does,** such as the colors, the counts, the film, the keys, touch and the example above, is tested by example. Snow, cracks and scenery were checked by eye.

## The code

`stet prove` proves the claims, and `stet test --scripts` runs the tests, which need Chromium. `stet release` writes the site to site/dist.

| In site/src | What's there |
|-|-|
| rules/ | The law, the puzzle maker, the reasoning, the moves and links, with no vars or views. Start at weather.stet |
| rules/proofs/ | The longer lemmas |
| paint/ | The canvas, painted from a plain description of the scene. notes.stet has the order of the layers |
| session.stet | The open face, kept in step with its save |
| selection.stet, playing.stet, advising.stet, asking.stet, film.stet | The chosen block, moves and Undo, hints and checks, the open "Why?" charts, and the film |
| replacing.stet, sharing.stet | Beginning again and its question, and copying or following a link |
| saving.stet, slots.stet | What's saved, and under which keys |
| chart.stet, wording.stet | The notebook's charts and sentences |
| The rest | The views, from app.stet down |

The claims are in rules/, wording.stet, chart.stet, saving.stet and replacing.stet. Tests are filed by subject, with other tabs in tabs.tests, and they share the helpers in player.tests and rules/samples.tests. The scripts in test/ drive the built site in Chromium, for what a page test can't do.

The page uses Stet's look, icons, dialogs, toasts, tooltips, shortcuts and extra/undo. It leaves three parts that might have fitted. The chart of winters isn't an extra/data_table, since it's a diagram with no records to sort or filter. The face isn't in an extra/zoomable, since it always fits the canvas and the arrow keys are needed to choose blocks. The answers to "Why?" aren't an extra/tree_view, since each is a sentence and a chart rather than a row, and indenting would leave a deep one no room on a phone.
