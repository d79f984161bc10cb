@import "stet/look";

@palette { color: #1f5c99; gray: cool }

:root {
  --radius: 6px;
  --font-size: 14px;
  --spacing: 3.5px;
  --figures: ui-monospace, "SF Mono", "Cascadia Mono", Menlo, Consolas, "Liberation Mono", monospace;

  /* The drawings' colours. Each follows the light or dark of the place where it's drawn. */
  --paper: var(--card);
  --ink: light-dark(#1b2a3a, #e6f0fa);
  --fault: light-dark(#cf2e25, #ff7468);
  --highlight: light-dark(#a96800, #ffd35c);
  --obstruction: light-dark(#a8501a, #ffab70);
}

h1, h2, h3, p { margin: 0 }

[data-tint="0"] { --tint: light-dark(#64788c, #9db4cb) }
[data-tint="1"] { --tint: light-dark(#0d8a78, #45d6bd) }
[data-tint="2"] { --tint: light-dark(#7a55d1, #b79cff) }
[data-tint="3"] { --tint: light-dark(#5f8a12, #b2dc5a) }
[data-tint="4"] { --tint: light-dark(#1b74cf, #5db4ff) }
[data-tint="5"] { --tint: light-dark(#b0478f, #f29ad6) }
[data-tint="6"] { --tint: light-dark(#8f7433, #dcc48a) }
[data-tint="7"] { --tint: light-dark(#0f84a3, #67dcf5) }

.drawing { display: block; width: 100%; font-family: var(--figures); user-select: none }
.drawing * { vector-effect: non-scaling-stroke }
.drawing text { text-anchor: middle; dominant-baseline: central }

.blueprint {
  --paper: #10263f;
  --grid: rgb(255 255 255 / 4.5%);

  background:
    linear-gradient(var(--grid) 1px, transparent 1px) center / 24px 24px,
    linear-gradient(90deg, var(--grid) 1px, transparent 1px) center / 24px 24px,
    var(--paper);
}

.top-bar { display: flex; flex-wrap: wrap; align-items: center; gap: 0.4rem 1rem; padding: 0.45rem 1rem; border-bottom: 1px solid var(--border); background: var(--card) }
.top-bar h1 { display: flex; align-items: center; gap: 0.45rem; font-size: 1.1rem; color: var(--primary-text) }
.top-bar [role="tablist"] { margin: 0; border: 0; box-shadow: none }
.screen { margin: 0; padding: 0 }
.top-bar .tools { display: flex; flex: 1 1 15rem; justify-content: end; gap: 0.25rem; min-width: 0 }
.joint-menu { flex: 0 1 auto; min-width: 0; max-width: 26rem; margin-inline-end: 0.5rem }
.joint-menu :is(b, span) { overflow: hidden; text-overflow: ellipsis; white-space: nowrap }
.joint-menu b { flex: none; max-width: 8rem }

.workbench { display: grid; grid-template-columns: minmax(0, 1fr); grid-template-areas: "board" "checks" "bolt" "form" }
.board { grid-area: board; display: grid; grid-template: auto minmax(0, 1fr) / minmax(0, 1fr); height: min(95vw, 65dvh) }
.board > header { display: flex; align-items: center; gap: 1rem; padding: 0.2rem 1rem 0 }
.board [role="tablist"] { flex: none; margin: 0 auto 0 0; border: 0; box-shadow: none }
.board [role="tabpanel"] { position: relative; margin: 0; padding: 0 }
.board label { display: flex; flex-direction: row; align-items: center; gap: 0.4rem; min-width: 0; font-size: 0.78rem }
.board input { width: 7rem; min-width: 0 }
.board .zoomable-frame { background: none; border-radius: 0 }

/* The form. */
.form { grid-area: form; border-inline-end: 1px solid var(--border); background: var(--card) }
.form > * { margin: 0; padding: 0.7rem 1rem; border: 0; border-bottom: 1px solid var(--border); border-radius: 0 }
.form > :last-child { border: 0 }
.form section { display: grid; grid-template-columns: minmax(0, 1fr); gap: 0.5rem }
.form header { display: flex; align-items: center; gap: 0.15rem; min-height: 1.75rem }
.form h2 { flex: 1; font-size: 0.95rem; overflow-wrap: anywhere }
.form h2 small { font-size: 0.78rem; font-weight: 400; color: var(--muted-foreground) }
.form summary { padding: 0; font-size: 0.95rem; font-weight: 600 }
.form details .fields { margin-top: 0.6rem }

.fields { display: grid; grid-template-columns: repeat(3, minmax(0, 1fr)); gap: 0.5rem; align-items: end }
.field { display: grid; grid-template-columns: minmax(0, 1fr); gap: 0.15rem; font-size: 0.78rem; font-weight: 500; color: var(--muted-foreground) }
.field.wide { grid-column: span 2 }
.field:has(.whole-row) { grid-column: 1 / -1 }
.field :is(input, select) { width: 100%; min-width: 0; font-size: 0.875rem; color: var(--foreground) }
.fields .tick { grid-column: 1 / -1; font-size: 0.875rem }
.measure, .figure { font-family: var(--figures); font-variant-numeric: tabular-nums }
.with-unit { position: relative; display: block }
.with-unit input { padding-inline-end: 1.9rem }
.with-unit::after { content: attr(data-unit); position: absolute; inset-inline-end: 0.5rem; top: 50%; translate: 0 -50%; font-weight: 400; pointer-events: none }
.hint { font-size: 0.78rem; line-height: 1.3; color: var(--muted-foreground) }
.fields .hint { font-size: 0.7rem; line-height: 1.2 }
.swatch { display: inline-block; flex: none; width: 0.7rem; height: 0.7rem; border-radius: 2px; background: var(--tint) }

.form .parts { gap: 0 }
.parts header { margin-bottom: 0.3rem }
.parts ul { gap: 0 }
.parts li { gap: 0; min-height: 0; padding: 0; border: 0; background: none; box-shadow: none }
.part { display: flex; flex: 1; align-items: center; gap: 0.5rem; min-width: 0; padding: 0.25rem 0.5rem; border-radius: var(--radius); text-align: start }
.part:hover { background: var(--muted) }
.part[aria-pressed="true"] { background: color-mix(in srgb, var(--tint) 18%, transparent); font-weight: 600 }
.part .name { flex: 1; overflow: hidden; text-overflow: ellipsis; white-space: nowrap }
.part small { color: var(--muted-foreground) }
.part.obstruction { --tint: var(--obstruction); margin-inline-start: 2rem }

.patterns [role="tablist"] { margin: 0 }
.patterns [role="tabpanel"] { display: grid; gap: 0.6rem; padding: 0 }
.drill-map { display: flex; flex-wrap: wrap; justify-content: space-between; align-items: end; gap: 0.5rem }
.drill-map fieldset { display: grid; gap: 0.3rem; margin: 0; padding: 0; border: 0 }
.drill-map legend { margin-bottom: 0.3rem; font-weight: 400 }
.drill-map fieldset div { display: flex; gap: 0.3rem }
.drill-map input { margin: 0 }

/* The papers, and the panel beside them. */
.with-papers { display: flex; flex-wrap: wrap; justify-content: center; align-items: start; gap: 1.5rem; padding: 1.5rem 1rem 3rem }
.with-papers > aside { display: grid; flex: 1 1 17rem; gap: 0.75rem; max-width: 52rem; padding: 1rem; border: 1px solid var(--border); border-radius: var(--radius); background: var(--card) }
.with-papers > aside p { color: var(--muted-foreground) }
.with-papers > aside hr { width: 100%; margin: 0 }
.papers { display: grid; flex: 0 1 52rem; grid-template-columns: minmax(0, 1fr); gap: 1.5rem; min-width: 0 }
.paper { display: grid; grid-template-columns: minmax(0, 1fr); align-content: start; gap: 1rem; padding: clamp(1rem, 4vw, 2.25rem); border: 1px solid var(--border); background: white; color: var(--foreground); box-shadow: 0 2px 12px rgb(16 38 63 / 10%); --paper: white }
.paper header { display: flex; flex-wrap: wrap; justify-content: space-between; align-items: center; gap: 1rem; padding-bottom: 0.9rem; border-bottom: 2px solid var(--foreground) }
.paper hgroup { flex: 1 1 14rem; overflow-wrap: anywhere }
.paper :is(h2, h3) { font-size: 0.78rem; letter-spacing: 0.09em; text-transform: uppercase }
.paper h3 { margin-bottom: 0.25rem }
.paper .mark { font-size: 1.9rem; font-weight: 700; line-height: 1.2; color: var(--foreground) }
.paper footer { font-size: 0.78rem; color: var(--muted-foreground) }
.paper :is(th, td) { font-size: 0.85rem }
.paper table { --row-background: white }

/* On a narrow screen a wide table's rows are cards, which have a layout of their own. */
@media print, (min-width: 900px) {
  .paper :is(th, td) { height: auto; padding: 0.35rem 0.5rem; white-space: normal }
}

@media screen and (min-width: 1100px) {
  .with-papers { flex-wrap: nowrap }
  .with-papers > aside { position: sticky; top: 1.5rem; flex: 0 0 17rem }
}

/* On a wide screen the workbench fills the window, and each of its panels scrolls by itself. */
@media screen and (min-width: 1100px) and (min-height: 620px) {
  .app { display: flex; flex-direction: column; height: 100dvh }

  .app > main { flex: 1; min-height: 0; overflow: auto }
  .screen { height: 100% }

  .workbench {
    height: 100%;
    grid-template:
      "form board checks" minmax(0, 1fr)
      "form bolt bolt" fit-content(45%) / 22.5rem minmax(0, 1fr) 21rem;
  }

  .workbench > * { overflow: auto }
  .board { height: auto }
}

@media print {
  .top-bar, .with-papers > aside { display: none }
  .with-papers, .papers { display: block; padding: 0 }
  .paper { display: block; padding: 0.6rem; border: 0; box-shadow: none }
  .paper > * + * { margin-top: 0.9rem }
}
