@import "stet/look";

@palette { color: #e9b765; gray: cool }

:root {
  --serif: "Iowan Old Style", "Palatino Linotype", Palatino, "Liberation Serif", serif;
  --night: #171b28;
  --panel: #1e2333;
  --raised: #2a3044;
  --line: #394159;
  --ink: #f1ece0;
  --faint: #aab2c8;

  /* Any shorter, and the dates on the tallest face would cover one another. */
  --least-canvas: 320px;

  /* The canvas uses these same colors, in src/paint. */
  --soft: #ecd096;
  --medium: #c9784f;
  --hard: #53688c;
  --first-outline: #ffffff;
  --second-outline: #4fe3f0;
  --selection: #ffd23f;
  --witness: #ff7d9c;
  --asked: #9cf08a;
  --cross: #e8594c;
}

body { background: var(--night) }
.game :is(h1, h2, h3, h4, p) { margin: 0 }
.game :is(h1, h2, h3) { font-family: var(--serif); letter-spacing: 0 }

.game {
  --background: var(--panel);
  --popover: var(--panel);
  --card: var(--raised);
  --border: var(--line);
  --input: var(--line);
  --secondary: var(--raised);
  --muted: var(--raised);
  --accent: var(--line);
  --muted-foreground: var(--faint);

  display: grid;
  grid-template: "stage notebook" minmax(0, 1fr) / minmax(0, 1fr) clamp(22rem, 32vw, 29rem);
  height: 100dvh;
  min-height: calc(var(--least-canvas) + 6rem);
  max-width: none;
  padding: 0;
  color: var(--ink);
  background: var(--night);
}

/* The picture. */

.stage {
  grid-area: stage;
  display: grid;
  grid-template: "masthead" auto "face" minmax(0, 1fr) "timeline" auto / minmax(0, 1fr);
}

.masthead { grid-area: masthead; display: flex; align-items: center; justify-content: space-between; gap: 0.75rem; padding: 0.4rem 0.75rem }
.masthead h1 { font-size: 1.2rem; font-weight: 500 }
.masthead nav { display: flex; gap: 0.4rem }
.masthead button { background: rgb(255 255 255 / 0.1); border-color: transparent }
.masthead button:hover { background: rgb(255 255 255 / 0.2) }

/* A wide window has enough sky to hold the title. */
@media (min-width: 72rem) and (min-aspect-ratio: 3 / 2) {
  .masthead { grid-area: face; place-self: start; z-index: 1; display: grid; padding: 1.25rem }
  .masthead h1 { width: 7.5em; font-size: 1.8rem; line-height: 1.1 }
}

#face { grid-area: face; display: block; width: 100%; height: 100%; outline-offset: -2px; touch-action: manipulation }
#face.pointing { cursor: pointer }

.timeline { grid-area: timeline; display: flex; align-items: center; gap: 0.6rem; padding: 0.55rem 1rem; border-top: 1px solid var(--line) }
.timeline .play { flex: none; border-radius: 50% }
.timeline input { flex: 1; min-width: 3rem }
.timeline .outline { width: 1.2rem }
.reading { display: grid; flex: none; width: 7rem; line-height: 1.25; font-variant-numeric: tabular-nums }
.reading small { font-size: 0.78rem; color: var(--faint); white-space: nowrap }

/* The notebook beside it. */

.notebook {
  grid-area: notebook;
  display: flex;
  flex-direction: column;
  gap: 1rem;
  min-height: 0;
  padding: 1.1rem 1.25rem;
  background: var(--panel);
  border-left: 1px solid var(--line);
}

.heading { display: grid; grid-template-columns: 1fr auto; align-items: baseline; gap: 0.4rem }
.heading h2 { font-size: 1.6rem; font-weight: 500 }
.heading progress { grid-column: 1 / -1; width: 100%; height: 4px }
.tally { color: var(--faint); font-size: 0.875rem }

.rock-soft { --rock: var(--soft); --on-rock: #2a1c14 }
.rock-medium { --rock: var(--medium); --on-rock: #1d100a }
.rock-hard { --rock: var(--hard); --on-rock: #ffffff }

.rocks { display: grid; grid-template-columns: repeat(3, 1fr); gap: 0.25rem 0.5rem }

.rock {
  display: flex;
  align-items: center;
  gap: 0.5rem;
  padding: 0.45rem;
  font-weight: 600;
  background: var(--raised);
  border: 2px solid transparent;
  border-radius: 0.6rem;
}

.rock:hover:enabled { border-color: var(--rock) }
.rock:disabled { opacity: 0.6 }
.rock[aria-pressed="true"] { border-color: var(--selection) }

.rock.crossed > :last-child { text-decoration: line-through 2px }

/* The buttons under each rock. */
.working {
  display: flex;
  align-items: center;
  justify-content: center;
  gap: 0.25rem;
  min-height: 1.75rem;
  padding: 0;
  font-size: 0.8rem;
  background: var(--raised);
  border: 2px solid transparent;
  border-radius: 0.45rem;
}

.working:hover:enabled { border-color: var(--faint) }
.working:disabled { opacity: 0.45 }
.working[aria-pressed="true"]:enabled { border-color: var(--selection) }

.swatch {
  display: grid;
  flex: none;
  place-items: center;
  width: 2.1rem;
  height: 2.1rem;
  font: 700 1.15rem var(--serif);
  color: var(--on-rock);
  background: var(--rock);
  border-radius: 0.35rem;
  box-shadow: inset 0 2px rgb(255 255 255 / 0.25), inset 0 -2px rgb(0 0 0 / 0.2);
}

.tools { display: flex; gap: 0.5rem }
.tools:has(.trial), .onward { flex-wrap: wrap; row-gap: 0.35rem }
.onward button { flex: auto }

.trial { display: flex; flex: 0 0 100%; align-items: center; gap: 0.25rem; padding: 0.25rem 0.25rem 0.25rem 0.45rem; background: var(--night); border: 1px dashed var(--faint); border-radius: 0.6rem }
.trial p { flex: 1; font-size: clamp(0.75rem, 3.6vw, 0.9rem); line-height: 1.2 }
.trial button { flex: none; padding-inline: 0.4rem }

/* The notebook's pages. */

.leaves { flex: 1; min-height: 0; overflow-y: auto; margin-inline: -0.5rem; padding-inline: 0.5rem }
.leaf { display: grid; gap: 0.75rem; font-size: 0.94rem; line-height: 1.45 }
.leaf h3 { font-size: 1.2rem; font-weight: 600 }
.leaf h3 small { font: 0.85rem var(--font-sans); color: var(--faint) }
.lede { font: 1.1rem / 1.4 var(--serif) }

.map-key, .chart-key { margin: 0; padding: 0; list-style: none }
.map-key { display: grid; gap: 0.5rem; padding: 0.8rem; background: var(--night); border-radius: 0.6rem }
.map-key li { display: grid; grid-template-columns: 1.8rem 1fr; align-items: center; gap: 0.75rem; min-height: 1.8rem; margin: 0 }
.map-key .swatch { width: 1.8rem; height: 1.8rem }

.plaque {
  display: grid;
  place-items: center;
  height: 1.8rem;
  font-weight: 700;
  border: 2px solid #fff8e8;
  border-radius: 50%;
}

.cross {
  display: grid;
  place-items: center;
  height: 1.8rem;
  font-size: 1.2rem;
  font-weight: 700;
  line-height: 1;
  color: #1b1d29;
  background: linear-gradient(135deg, #fff8e8 46%, var(--cross) 47% 53%, #fff8e8 54%);
  border-radius: 50%;
}

.outline.first { border-top: 3px solid var(--first-outline) }
.outline.second { border-top: 3px dashed var(--second-outline) }

.swatch.pinned {
  background: radial-gradient(circle at 74% 74%, #fff8e8 2px, #1b1d29 2.5px 3px, var(--rock) 3.5px);
}

.swatch.hatched {
  background: repeating-linear-gradient(45deg, rgb(20 23 36 / 0.5) 0 2px, rgb(255 255 255 / 0.35) 2px 4px, transparent 4px 7px), var(--rock);
}

/* Hints and checks. */

.refutation { display: grid; gap: 0.5rem; padding-left: 0.7rem; border-left: 3px solid var(--witness) }
.refutation h4 { font: 700 0.94rem var(--font-sans) }
.advice > button { position: sticky; bottom: 0; box-shadow: 0 0 0 0.5rem var(--panel) }
.answer { display: grid; gap: 0.4rem; margin-left: calc(-0.7rem - 3px); padding: 0.2rem 0 0.2rem 0.7rem; border-left: 3px solid var(--asked) }
.answer header { display: flex; flex-wrap: wrap; align-items: baseline; gap: 0 0.6rem }
.answer header strong { color: var(--asked) }
.answer header small { font-size: 0.8rem; color: var(--faint) }
.contradiction { font-weight: 600; color: #ffb3c5 }
.verdict { padding: 0.6rem 0.8rem; font-size: 0.9rem; background: var(--raised); border-radius: 0.6rem }
.verdict.wrong { color: #ffd6df; background: #4a2637 }
.game .leaves > .verdict { margin-bottom: 0.75rem }

/* What's scrolled to stays clear of the buttons that stick to the bottom. */
#advice-heading, #advice-opening, .answer, .why { scroll-margin-block: 0.25rem 3.75rem }

.solved h3 { font-size: 1.5rem; color: var(--soft) }

/* A chart of one block's winters. */

.ledger {
  --name-width: 8.9rem;

  display: grid;
  gap: 3px;
  padding: 0.6rem;
  font-size: 0.8rem;
  font-variant-numeric: tabular-nums;
  background: var(--night);
  border-radius: 0.6rem;
}

.ledger > div { display: flex; flex-wrap: wrap; gap: 0 2px }
.ledger > div > span { flex: 1 1 0; min-width: 0; max-width: 2.4rem; min-height: 1.35rem; line-height: 1.35rem; text-align: center; border-radius: 3px }

/* A row's name takes a line of its own if the winters wouldn't fit beside it. */
.ledger > div > span:first-child {
  --shortfall: calc(var(--name-width) + var(--winters) * 1.25rem - 100%);

  flex: 0 0 clamp(var(--name-width), var(--shortfall) * 9999, 100%);
  max-width: none;
  text-align: left;
  white-space: nowrap;
}

.ledger small { font-size: 0.72rem; color: var(--faint) }
.ledger .winters { color: var(--faint) }
.ledger .total { font-weight: 700 }

.ledger:has(.why) { --name-width: 11.6rem }
.bar > span:has(.why) { display: flex; align-items: baseline; gap: 0.25em }

.why {
  min-height: 1.5rem;
  margin-inline: auto 0.2rem;
  padding: 0 0.35rem;
  font-size: 0.75rem;
  font-weight: 600;
  color: var(--asked);
  background: var(--raised);
  border-radius: 0.35rem;
}

.why:hover { background: var(--line) }
.why[aria-expanded="true"] { color: var(--night); background: var(--asked) }

.mark-covered { background: #232838 }
.mark-exposed { background: #a9cdf2 }
.mark-perhaps { background: repeating-linear-gradient(135deg, #7fa3cc 0 2px, #232838 2px 6px) }
.marked { color: #ffe9a3; background: #54461f }

.chart-key { display: flex; flex-wrap: wrap; gap: 0.25rem 1rem; font-size: 0.8rem; color: var(--faint) }
.chart-key li { display: flex; align-items: center; gap: 0.4rem; margin: 0 }
.chart-key li:has(.mark-covered) { display: none }
.chart-key i { width: 0.9rem; height: 0.9rem; border-radius: 3px }

/* A notice stays clear of the notebook's tools. */
.toasts { --toasts-inset: auto 1rem 4.25rem auto }
.game:has(.onward, .trial) .toasts { --toasts-inset: auto 1rem 7rem auto }
.toast[data-kind="success"] { --muted-foreground: var(--line); color: var(--night); background: var(--ink) }

/* The dialogs. */

dialog.wide-dialog { width: min(44rem, 100vw - 1.5rem); max-width: none }
.dialog-body { display: grid; gap: 1rem }
.dialog-body > header { display: flex; align-items: center; justify-content: space-between }
.dialog-body h2 { font-size: 1.6rem; font-weight: 500 }
.dialog-body h3 { font-size: 1.2rem }
.dialog-body > footer { display: flex; flex-wrap: wrap; align-items: center; gap: 0.5rem }
.dialog-body > footer p { flex: 1 1 16rem; font-size: 0.875rem }
.dialog-body ul { margin: 0; padding-left: 1.2rem }

/* Faces opens at the present portrait, which on a phone can be far down, so this stays in view. */
.open-puzzle {
  position: sticky;
  top: -1.5rem;
  display: flex;
  flex-wrap: wrap;
  align-items: center;
  gap: 0.5rem 0.75rem;
  margin: -0.5rem;
  padding: 0.5rem;
  background: var(--panel);
}

.open-puzzle h3 { flex: 1 1 0; max-width: max-content }

/* One press selects the whole link. */
.uncopied { flex: 0 0 100%; font-size: 0.875rem; color: var(--faint) }
.uncopied code { display: block; color: var(--ink); overflow-wrap: anywhere; user-select: all }

.faces { display: grid; grid-template-columns: repeat(auto-fill, minmax(max(8rem, 30%), 1fr)); gap: 0.75rem }

.portrait {
  display: grid;
  justify-content: stretch;
  gap: 0.1rem;
  padding: 0 0 0.6rem;
  overflow: hidden;
  text-align: center;
  background: var(--night);
  border: 2px solid transparent;
  border-radius: 0.7rem;
  scroll-margin-top: 4rem;
}

.portrait:hover { border-color: var(--faint) }
.portrait[aria-current="true"] { border-color: var(--selection) }
.portrait strong { font: 600 1.1rem var(--serif) }
.portrait small { color: var(--faint) }

.portrait svg {
  width: 100%;
  height: 8.5rem;
  margin-bottom: 0.4rem;
  fill: #22283b;
  background: linear-gradient(#3b5480, #8189ab 45%, #e0ae9f 80%, #f7d9ae);
}

.portrait.standing-solved svg { fill: #a95d3a }
.portrait.standing-solved small { color: var(--soft) }

@media (max-width: 52rem) {
  .masthead button span { display: none }
  .game { grid-template: "stage" auto "notebook" 1fr / minmax(0, 1fr); height: auto; min-height: 100dvh }
  #face { height: max(min(118vw, 58svh), var(--least-canvas)) }
  .timeline { gap: 0.3rem; padding: 0.35rem 0.75rem }
  .reading { width: 6rem }
  .timeline .small { padding-inline: 0.35rem }
  .timeline .outline { width: 0.8rem }

  /* The rocks come straight after the face, and the tools stay within a thumb's reach. */
  .notebook { gap: 0.6rem; padding: 0.6rem 0.75rem 0; border-left: 0 }
  .rocks { order: -2 }
  .leaves { order: -1 }
  .rock .swatch { width: 1.7rem; height: 1.7rem }
  .heading h2 { font-size: 1.2rem }

  /* Each row between the face and a hint would scroll that much more of the face away. */
  .notebook:has(.advice) .working { display: none }
}

/* In a narrow or a short window, all of the notebook scrolls but its tools. */
@media (max-width: 52rem), (max-height: 32rem) {
  .notebook { padding-bottom: 0 }
  .leaves { flex: 1 0 auto; overflow: visible }
  .advice > button { position: static; box-shadow: none }
  .tools { position: sticky; bottom: 0; padding-block: 0.4rem; background: var(--panel) }
  .notebook:has(.trial) :is(#advice-heading, #advice-opening, .answer, .why) { scroll-margin-bottom: 6.75rem }
}

@media (width > 52rem) and (max-height: 32rem) {
  .notebook { overflow-y: auto }
}

/* A high-contrast theme drops backgrounds, and some of them are all there is to see. */
@media (forced-colors: active) {
  /* The charts take the theme's colors. A covered winter is an empty box, so the key shows it. */
  .mark-covered, .mark-exposed, .mark-perhaps, .marked { forced-color-adjust: none; outline: 1px solid CanvasText; outline-offset: -1px }
  .mark-covered { background: Canvas }
  .mark-exposed { background: CanvasText }
  .mark-perhaps { background: repeating-linear-gradient(135deg, CanvasText 0 3px, Canvas 3px 7px) }
  .marked { color: MarkText; background: Mark }
  .chart-key li:has(.mark-covered) { display: flex }

  /* These stand for what's on the canvas, which keeps its own colors. */
  .swatch, .cross { forced-color-adjust: none }

  /* A disabled rock isn't faded, so that its swatch stays true. Chromium only repaints it if the colors are named. */
  .rock { color: ButtonText; border-color: ButtonText; transition: none }
  .rock:disabled { color: GrayText; border-color: GrayText; opacity: 1 }

  /* Stet's look writes on a pressed button in HighlightText, which needs this behind it. */
  :is(.rock, .working)[aria-pressed="true"], .portrait[aria-current="true"] { color: HighlightText; background: Highlight }
  .game .portrait[aria-current="true"] small { color: inherit }
  .outline.first, .outline.second { border-color: currentColor }
}
