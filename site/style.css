@import "stet/look";

@palette { color: #d9a94e; gray: warm }

:root {
  --font-heading: "Iowan Old Style", "Palatino Linotype", Palatino, Georgia, "Liberation Serif", serif;
  --gold: #e6bb66;
  --cream: #f8ecd4;
  --panel: #2a1a1c;
  --edge: #4a3030;
}

body { min-height: 100dvh; background: radial-gradient(120% 80% at 35% 0, #35191d, #170e10 70%) no-repeat #170e10 }

.page { max-width: 84rem; margin: 0 auto; padding: 0.9rem 1.25rem 2.5rem; background: none }

.page :is(section, .steadying, .snapshot, .blank) > * { margin-block: 0 }
h2 { font-family: var(--font-heading) }

.page > header {
  display: flex;
  flex-wrap: wrap;
  align-items: center;
  gap: 0.5rem 0.75rem;
  margin-bottom: 0.75rem;
}

hgroup { display: flex; flex-wrap: wrap; align-items: baseline; gap: 0 1rem; margin-right: auto }
h1 { font-size: 1.65rem; font-style: italic; color: var(--gold) }
.vitals { font-variant-numeric: tabular-nums }

/* The stage */

.stage { position: relative }
.stage canvas { display: block; width: 100%; height: auto }
#scene, .range { position: absolute; inset: 0 }
.range { opacity: 0.25; pointer-events: none }
#scene.has-toy { cursor: crosshair }
#scene.over-toy { cursor: grab }
#scene.over-puppet { cursor: pointer }
#scene:focus-visible { outline-offset: -3px }

main { display: grid; grid-template-columns: minmax(0, 1fr) 25rem; gap: 1.25rem; align-items: start }
aside { display: grid; gap: 0.75rem; min-width: 0 }

.playhouse { position: relative; overflow: clip; border-radius: 12px; box-shadow: 0 0 0 1px var(--edge), 0 1.5rem 3rem #0008 }

.thought {
  display: grid;
  place-items: center;
  min-height: 3.25rem;
  padding: 0.25rem 1rem;
  background: #24120d;
  color: var(--cream);
  font: italic 1.25rem/1.2 var(--font-heading);
  text-align: center;
  overflow-wrap: anywhere;
}

/* The guide. Its height is fixed, so that the toys don't move when its words change. */

.guide {
  display: grid;
  grid-template-rows: minmax(4.2rem, auto) 1.9rem;
  gap: 0.25rem;
  padding: 0.7rem 0.9rem 0.6rem;
  border: 1px solid #7a5a2c;
  border-radius: 10px;
  background: linear-gradient(#3a2420, var(--panel));
  outline: none;
}

.guide p { font-size: 0.925rem; line-height: 1.45; color: var(--cream) }
.guide p.warning { color: #ffb48a }
.next { display: flex; align-items: center; gap: 0.3rem; font-size: 0.8rem }
.next button { margin-left: auto }
.beads { display: flex; gap: 0.2rem; margin-right: 0.2rem }
.beads span { width: 0.65rem; height: 0.65rem; border: 1px solid var(--gold); border-radius: 50% }
.beads .lit { background: var(--gold) }

/* The toy shelf */

.shelf { display: grid; grid-template-columns: repeat(5, minmax(0, 1fr)); gap: 0.4rem }

.shelf button, .trick {
  display: grid;
  justify-items: center;
  gap: 0;
  padding: 0.45rem 0 0.35rem;
  border: 1px solid var(--edge);
  border-radius: 10px;
  background: var(--panel);
  font-size: 0.85rem;
  line-height: 1.25;
  cursor: pointer;
}

:is(.shelf button, .trick):hover { border-color: var(--gold) }
:is(.shelf button, .trick)[aria-pressed="true"] { border-color: var(--gold); background: #55361f; box-shadow: 0 0 0 1px var(--gold) }
.shelf canvas { width: 2.6rem; height: 2.6rem }
:is(.shelf, .tricks) small { color: var(--muted-foreground) }
:is(.shelf, .tricks) .learned small { color: #8fdc8a }
:is(.shelf, .tricks) .learned small::before { content: "✓ " }

/* Tricks */

.tricks { display: grid; grid-template-columns: 1fr auto; gap: 0.3rem 0.4rem; align-items: center; outline: none }
.tricks ul { grid-column: 1 / -1; display: grid; grid-template-columns: repeat(2, minmax(0, 1fr)); gap: 0.4rem; padding: 0; list-style: none }
.tricks li { display: grid; grid-template-columns: minmax(0, 1fr) auto; align-items: center; margin: 0 }
.trick { place-content: center start; justify-items: start; height: 100%; padding: 0.3rem 0.6rem; text-align: start; overflow-wrap: anywhere }

.inventor, .hung-marks { display: grid; gap: 0.4rem; padding: 0.7rem 0.9rem; border: 1px solid var(--gold); border-radius: 10px; background: var(--panel) }
.inventor label { display: flex; gap: 0.6rem; align-items: center }
.inventor input { flex: 1; min-width: 0 }
:is(.inventor, .hung-marks) ol { display: grid; gap: 0.25rem; padding: 0; list-style: none }
.inventor li { display: grid; grid-template-columns: auto 6.6rem minmax(0, 1fr) auto; gap: 0.4rem; align-items: center; margin: 0 }
.inventor select { min-height: 0; height: 1.9rem; padding-block: 0; font-size: 0.85rem }
:is(.inventor, .hung-marks) .swatch { box-shadow: 0 0 0 1px var(--panel) }
:is(.inventor, .hung-marks) [role="alert"] { color: #ffb48a; font-size: 0.875rem }
.inventor footer { display: flex; flex-wrap: wrap; gap: 0.4rem }
.inventor footer :first-child { margin-right: auto }
.hung-marks { border-color: var(--edge) }
.hung-marks li { display: grid; grid-template-columns: auto 5rem minmax(0, 1fr); gap: 0.6rem; align-items: center; margin: 0; font-size: 0.85rem }
.whereabouts { color: var(--muted-foreground); font-size: 0.75rem; line-height: 1.2 }
.whereabouts.wrong { color: #ff8d7e }

/* On a small screen the marks' card is out of sight, so the stage repeats why a move was refused. */

.refusal { display: none; position: absolute; inset: 0 0 auto; padding: 0.3rem 0.75rem; background: #24120d; color: #ffb48a; font-size: 0.85rem; line-height: 1.3; text-align: center; pointer-events: none }

/* Limbs and strings */

aside h2 { font-size: 1.1rem; color: var(--cream) }
.toggle[aria-pressed="true"] { border-color: var(--cream); background: var(--cream); color: #2a1a1c }

.steadying { display: grid; grid-template-columns: repeat(4, minmax(0, 1fr)); gap: 0.3rem 0.4rem; align-items: center }
.steadying h2 { grid-column: span 2 }
.steadying .link { grid-column: span 2; justify-self: end; font-size: 0.8rem }
.steadying .toggle { padding-inline: 0; text-transform: capitalize }

.strings { margin: 0; padding: 0; list-style: none }

.string {
  display: grid;
  grid-template-columns: 4.6rem 6.9rem minmax(0, 1fr) auto;
  gap: 0.5rem;
  align-items: center;
  margin: 0;
  padding: 0.17rem 0;
  font-size: 0.875rem;
}

.string.headings { color: var(--muted-foreground); font-size: 0.75rem }
.string.headings :last-child { grid-column: span 2 }
.string select { min-height: 0; height: 1.9rem; padding-block: 0; font-size: 0.85rem }
.string select.unconfirmed { border-style: dashed; border-color: var(--gold); color: var(--gold) }
.strings + .hint { margin: 0.3rem 0 0 }
.strings:has(.unconfirmed) + .hint { color: var(--gold) }
.string .name, .hunch { display: flex; align-items: center; gap: 0.35rem }
.swatch { flex: none; width: 0.75rem; height: 0.75rem; border-radius: 50% }
.snapped .name { text-decoration: line-through }
.hunch.wrong { color: #ff8d7e }

/* Chromium's own popup takes Escape, or a click outside, as a pick. A list that's drawn in the page
   doesn't. A phone keeps its own picker. */

@media not (pointer: coarse) {
  .string select { appearance: base-select; align-items: center; white-space: nowrap }
  .string select::picker-icon { display: none }
  .string select::picker(select) { appearance: base-select; padding: 0.25rem; border: 1px solid var(--edge); border-radius: 6px }
  .string option { border-radius: 4px; outline-offset: -2px }
}

/* The notebook, and its page on practice */

.notebook [role="tabpanel"] { padding: 0.4rem 0 0; margin: 0 }
.hint { margin: 0 0 0.3rem; color: var(--muted-foreground); font-size: 0.8rem; line-height: 1.35 }
.patches { margin: 0; padding: 0; list-style: none; font-size: 0.875rem }

.patches li {
  display: grid;
  grid-template-columns: 7.2rem minmax(0, 1fr) 2.5rem 2.2rem;
  gap: 0.4rem;
  align-items: center;
  margin: 0;
  padding: 0.25rem 0.5rem;
  border-radius: 6px;
}

.patches li[aria-current="true"] { background: #55361f }
.bar { display: flex; height: 0.55rem; overflow: hidden; border-radius: 1rem; background: #ffffff14 }
.bar span { opacity: 0.55; transition: width 0.25s }
.bar .gained { opacity: 1; background: #fff }
.skill, .gain { text-align: right; font-variant-numeric: tabular-nums }
.gain { color: #8fdc8a; font-weight: 600 }

/* The bill, and a matinee */

.bill { display: grid; gap: 0.5rem; outline: none }
.repertoire { display: flex; flex-wrap: wrap; gap: 0.3rem }
.repertoire button { max-width: 100%; white-space: normal; overflow-wrap: anywhere }
.bill ul { display: grid; gap: 0.25rem; padding: 0; counter-reset: act }
.bill li { margin: 0; padding-block: 0.1rem; font-size: 0.875rem; counter-increment: act }
.bill .name { flex: 1; min-width: 0; overflow-wrap: anywhere }
.bill .name::before { content: counter(act) ". "; color: var(--muted-foreground) }
.bill footer { display: flex; align-items: center; gap: 0.6rem }
.bill footer .hint { margin: 0 }

.placard {
  position: absolute;
  inset: 0.3rem 0 auto;
  width: fit-content;
  max-width: 94%;
  margin-inline: auto;
  padding: 0.1rem 1rem;
  border: 2px solid #8c1b2c;
  border-radius: 4px;
  background: var(--cream);
  color: #4a0f18;
  font: italic 700 clamp(0.85rem, 2.5vw, 1.25rem) var(--font-heading);
  text-align: center;
  overflow-wrap: anywhere;
  pointer-events: none;
}

.verdicts, .verdicts ol { display: flex; flex-wrap: wrap; justify-content: center; align-items: center; gap: 0.3rem 0.6rem }
.verdicts { padding: 0 1rem 0.6rem; background: #24120d; color: var(--cream); font-size: 0.85rem }
.verdicts ol { column-gap: 0.3rem; padding: 0; list-style: none }
.verdicts li { margin: 0; padding: 0 0.6rem; border: 1px solid var(--edge); border-radius: 1rem; color: var(--muted-foreground); overflow-wrap: anywhere }
.verdicts [aria-current="true"] { border-color: var(--gold); color: var(--cream) }
.verdicts .nailed { color: #8fdc8a }
.verdicts .nailed::before { content: "✓ " / "" }
.verdicts .fluffed { color: #ff8d7e }
.verdicts .fluffed::before { content: "✗ " / "" }

/* The album */

.album { grid-column: 1 / -1; margin-top: 0.5rem }
.album h2 { font-size: 1.35rem; font-style: italic; color: var(--gold) }

.page .album ul {
  display: grid;
  grid-template-columns: repeat(auto-fit, minmax(9.5rem, 1fr));
  gap: 1.25rem;
  margin: 1rem 0 0;
  padding: 0;
  list-style: none;
}

.album li { margin: 0; border-radius: 4px }
.album h3 { font: italic 700 1.1rem var(--font-heading); overflow-wrap: anywhere }
.album li p { font-size: 0.8rem }

.blank {
  display: grid;
  place-content: center;
  min-height: 11rem;
  border: 2px dashed var(--edge);
  color: var(--muted-foreground);
  text-align: center;
}

.snapshot {
  display: grid;
  gap: 0.1rem;
  align-content: start;
  padding: 0.6rem;
  background: var(--cream);
  color: #3a2118;
  text-align: center;
  box-shadow: 0 0.5rem 1.25rem #0009;
  rotate: -1.2deg;
}

.snapshot:nth-child(even) { rotate: 1.1deg }
.album .snapshot canvas { width: 100%; height: auto; margin-bottom: 0.4rem }
.album .snapshot button { margin-top: 0.35rem; background: #8c1b2c; color: #fff }

.page .album .ticket {
  width: fit-content;
  margin: 1.75rem auto 0;
  padding: 0.7rem 1.75rem;
  outline: 2px dashed #8c1b2c;
  outline-offset: -6px;
  background: var(--gold);
  color: #4a0f18;
  font: italic 700 1.15rem var(--font-heading);
  rotate: -1deg;
}

.page > footer {
  display: flex;
  flex-wrap: wrap;
  align-items: center;
  justify-content: space-between;
  gap: 0.75rem 2rem;
  margin-top: 2rem;
  padding-top: 1rem;
  border-top: 1px solid var(--edge);
}

.page > footer p { max-width: 48rem; color: var(--muted-foreground); font-size: 0.85rem }

/* This stands in for the stage and its controls, if the saved puppet can't be read. */

main.unread {
  display: block;
  max-width: 34rem;
  margin: 12vh auto 0;
  padding: 1.5rem;
  border: 1px solid #7a5a2c;
  border-radius: 10px;
  background: linear-gradient(#3a2420, var(--panel));
}

.unread h2 { margin: 0; color: var(--gold) }
.unread p { margin: 0.75rem 0 1.25rem; color: var(--cream) }

/* The stage stays short enough to see all at once, and goes above the controls on a small screen. */

@media (min-width: 60.01rem) {
  .page { max-width: max(62rem, min(100rem, calc((100dvh - 8.5rem) * 4 / 3 + 28.75rem))) }
}

@media (max-width: 60rem) {
  .page { max-width: 44rem; padding-inline: 0.75rem }
  main { grid-template-columns: minmax(0, 1fr); gap: 0.9rem }
  .refusal { display: block }
}

@media (max-width: 30rem) {
  h1 { font-size: 1.4rem }
  .page > header .segmented { flex-basis: 100% }
  .page > header .segmented button { flex: 1 }
  .stage { margin-inline: -17% }
  .thought { font-size: 1.05rem }
  .guide { grid-template-rows: minmax(5.4rem, auto) minmax(1.9rem, auto) }
}
