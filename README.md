# The Weathered Stone Face

A deduction puzzle on a canvas. A face was carved in a mountainside, from veins of soft, medium and hard rock. From a few dates on which blocks fell, and two later outlines, you work out the rock of every vein. Then you watch the face soften through the years.

    stet run --watch    # serves it at http://127.0.0.1:8080
    stet release        # writes the site to site/dist

It's written in Stet, whose pages are experimental. It has only been tried in Chromium. Running it needs Node 22.15 or later, and its tests need Chromium too.

## How to play

- **Choose a block,** by pointer or arrow keys. The notebook charts the winters in which each of its sides was exposed, and the wear that adds up to.
- **Label its vein** Soft, Medium or Hard (S, M, H). The dates that follow from your labels are penciled in, and they tell you about the blocks behind. A wrong label isn't flagged until you ask.
- **Hint** lays out the winters that force one vein. **Check** shows the first block at which your labels break the record.
- **The slider** shows the face after any winter, as far as that's known. Once you've solved it, the film runs for up to 30 winters.
- **Faces** has six carvings, from easy to hard. Each can be given new veins as often as you like. Your progress is kept in the browser.

## The rules

1. Each winter, a block takes one whole point of wear for every exposed side. It falls when its wear reaches its hardness, which is 2, 4 or 6.
2. A winter's falls happen together, so the sides that they uncover wear from the next winter.
3. Every block is in one connected vein, and a vein is all one rock.
4. Just one labeling fits the dates, the outlines and the given veins.
5. A vein is given if its hardness leaves no evidence.
6. A hint's answer is forced by the winters that it shows.

Where the brief was silent, I decided these:

- The seams between veins are visible. Neighboring veins may be of the same rock.
- The sky is above and to the left, and the eye's hollow counts as air. The mountain to the right and below never weathers.
- Only wear brings a block down, so one can stand after all its neighbors have gone.
- The record ends at the second outline. "No evidence" means that another rock in that vein would have left every fall up to then unchanged.

## What's proved

These hold for every carving and seed, by the claims in site/src/rules.

- The simulation fells each block in the first winter that its wear reaches its hardness, and that wear grows by the number of sides that were open when the winter began (weather.stet, grid.stet).
- The veins cover just the stone, and each is connected (veins.stet).
- The answer fits the record, and no other labeling fits both the record and the givens (puzzle.stet). The record holds only dates and the two outlines (survey.stet).
- Any hint that's found names the true rock, for a vein that you don't yet have right. The record and your right labels force that rock (attempt.stet, deduction.stet).
- If Check finds a clash, no history that fits the record has your labels (argument.stet).
- While your labels are right, each penciled date is the true one, and each true fall is inside the range that's worked out for it (estimate.stet).
- The labels never differ from a given, and a face counts as solved just when they all match the answer (attempt.stet).

## What's only tested

- That there's always a hint, so that you never have to guess, and that Check always finds a clash in a full but wrong labeling.
- That the given veins are just those that leave no evidence.
- That the charts add up, and that a hint's sentences and charts tell the argument that was found.
- All that the page draws and does: the colors, outlines and counts, the film, the keys, touch, saving, and two tabs at once. The figures on the canvas are only compared with one another, and aren't read. Snow, cracks and scenery were checked by eye.

## The code

| In site/src | What's there |
|-|-|
| rules/ | The law, the puzzle maker and the reasoning, with no vars or views. Start at weather.stet |
| paint/ | The canvas, painted from a plain description of the scene |
| session.stet, film.stet, saving.stet | The state of play |
| chart.stet, wording.stet | The notebook's charts and sentences |
| The rest | The views, from app.stet down |

It uses Stet's look, icons, dialogs, tooltips, shortcuts and extra/undo. It leaves two parts that might have fitted. The chart of winters isn't an extra/data_table, since it's a diagram of bars over time, with no records to sort or filter. The face isn't in an extra/zoomable, since it always fits the canvas and the arrow keys are needed to choose blocks.
