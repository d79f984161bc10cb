@import "stet/look";

@palette { color: #1f5c99; gray: cool }

:root {
  --radius: 6px;
  --font-size: 14px;
  --spacing: 3.5px;
  --figures: ui-monospace, "SF Mono", "Cascadia Mono", Menlo, Consolas, "Liberation Mono", monospace;

  /* The drawings' colours. Each follows the light or dark of the place where it's drawn. */
  --paper: var(--card);
  --ink: light-dark(#1b2a3a, #e6f0fa);
  --fault: light-dark(#cf2e25, #ff7468);
  --highlight: light-dark(#a96800, #ffd35c);
  --obstruction: light-dark(#a8501a, #ffab70);
}

h1, h2, h3, p { margin: 0 }

[data-tint="0"] { --tint: light-dark(#64788c, #9db4cb) }
[data-tint="1"] { --tint: light-dark(#0d8a78, #45d6bd) }
[data-tint="2"] { --tint: light-dark(#7a55d1, #b79cff) }
[data-tint="3"] { --tint: light-dark(#5f8a12, #b2dc5a) }
[data-tint="4"] { --tint: light-dark(#1b74cf, #5db4ff) }
[data-tint="5"] { --tint: light-dark(#b0478f, #f29ad6) }
[data-tint="6"] { --tint: light-dark(#8f7433, #dcc48a) }
[data-tint="7"] { --tint: light-dark(#0f84a3, #67dcf5) }

.drawing { display: block; width: 100%; font-family: var(--figures); user-select: none }
.drawing * { vector-effect: non-scaling-stroke }
.drawing text { text-anchor: middle; dominant-baseline: central }

.blueprint {
  --paper: #10263f;
  --grid: rgb(255 255 255 / 4.5%);

  background:
    linear-gradient(var(--grid) 1px, transparent 1px) center / 24px 24px,
    linear-gradient(90deg, var(--grid) 1px, transparent 1px) center / 24px 24px,
    var(--paper);
}

.top-bar { display: flex; flex-wrap: wrap; align-items: center; gap: 0.4rem 1rem; padding: 0.45rem 1rem; border-bottom: 1px solid var(--border); background: var(--card) }
.top-bar h1 { display: flex; align-items: center; gap: 0.45rem; font-size: 1.1rem; color: var(--primary-text) }
.top-bar .tools { display: flex; gap: 0.25rem; margin-inline-start: auto }

.workbench { display: grid; grid-template-columns: minmax(0, 1fr); grid-template-areas: "board" "checks" "bolt" "form" }
.board { grid-area: board; position: relative; height: min(85vw, 60dvh) }
.board .zoomable-frame { background: none; border-radius: 0 }

/* On a wide screen the workbench fills the window, and each of its panels scrolls by itself. */
@media screen and (min-width: 1100px) and (min-height: 620px) {
  .app { display: flex; flex-direction: column; height: 100dvh }

  .workbench {
    flex: 1;
    min-height: 0;
    grid-template:
      "form board checks" minmax(0, 1fr)
      "form bolt bolt" auto / 22.5rem minmax(0, 1fr) 21rem;
  }

  .workbench > * { overflow: auto }
  .board { height: auto }
}
