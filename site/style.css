@import "stet/look";

@palette { color: #6a4de0; gray: warm; buttons: ink }

:root {
  --radius: 8px;
  --font-size: 15px;
  --panel-padding: 1.1rem;
  --font-clock: ui-monospace, "SF Mono", Menlo, Consolas, "Liberation Mono", monospace;

  --desk: light-dark(#f3efe7, #121014);
  --panel: light-dark(#fffdf9, #1d1a21);
  --song: light-dark(#8b7ae0, #8676dd);
  --fixed: light-dark(#24202b, #e9e4f2);
  --alarm: light-dark(#b8281c, #ff8d80);
}

/* A verdict has one color, wherever it's shown. */
.tone-now { --tone-fill: #6fdc9b }
.tone-later { --tone-fill: #ffc857 }
.tone-pass { --tone-fill: #ff9a8a }

html, body { background: var(--desk) }

.masthead {
  display: flex;
  flex-wrap: wrap;
  align-items: center;
  gap: .5rem 2rem;
  padding: .3rem 1.25rem;
  background: #1b1722;
  color: #f5f1ea;
}
.masthead h1 { display: flex; align-items: center; gap: .55rem; margin: 0; font-size: 1.15rem; font-weight: 800; letter-spacing: -.02em }
.masthead h1 svg { color: #ffc857 }
.masthead [role=tablist] { border: 0; box-shadow: none }
.masthead .tools { display: flex; gap: .4rem; margin-left: auto }
.masthead .ghost { color: inherit }

main { max-width: 100rem; margin: 0 auto; padding: 1rem 1.25rem }
.colophon { padding: 0 1.25rem 1.25rem; color: var(--muted-foreground); font-size: .82rem; text-align: center }

.panel { min-width: 0; padding: var(--panel-padding); border: 1px solid var(--border); border-radius: 14px; background: var(--panel) }
:where(.panel, .panel > header) > h2 { margin: 0; color: var(--muted-foreground); font-size: .76rem; font-weight: 700; letter-spacing: .09em; text-transform: uppercase }

.studio { display: grid; grid-template-columns: minmax(0, 1fr) clamp(23rem, 29vw, 28rem); align-items: start; gap: 1rem }
.studio > [role=tabpanel] { min-width: 0; margin: 0; padding: 0 }
.desk { display: grid; grid-template-columns: minmax(0, 5fr) minmax(0, 7fr); gap: 1rem }
.desk > .whole-row { grid-column: 1 / -1 }

.field { display: grid; gap: .4rem }
.field > small:not(.warning) { color: var(--muted-foreground) }
dialog p { margin: 0 }
.side-by-side { display: grid; grid-auto-columns: minmax(0, 1fr); grid-auto-flow: column; gap: .75rem }
.side-by-side input { width: 100% }

.choice {
  display: grid;
  grid-template-columns: auto minmax(0, 1fr) auto;
  align-items: center;
  gap: 0 .55rem;
  padding: .4rem .6rem;
  border: 1px solid var(--border);
  border-radius: var(--radius);
  cursor: pointer;
}
.choice:has(:checked) { border-color: var(--primary); background: color-mix(in srgb, var(--primary) 9%, transparent) }
.choice input { margin: 0 }
.choice b { font-weight: 600 }
.choice small { display: block; color: var(--muted-foreground); font-size: .78rem; font-weight: 400 }

.pill { padding: .1rem .55rem; border-radius: 1rem; background: var(--tone-fill); color: #17130d; font-size: .78rem; font-weight: 700; white-space: nowrap }
.explicit { margin-left: .4rem; padding: 0 .28rem; border-radius: 3px; background: var(--muted-foreground); color: var(--panel); font-size: .68rem; font-weight: 700; text-decoration: none; vertical-align: .1em }

@media (max-width: 71.99rem) {
  .studio { grid-template-columns: minmax(0, 1fr) }
}

@media (max-width: 44rem) {
  .masthead { gap: .2rem .5rem; padding: .6rem .75rem .2rem }
  .masthead h1 { flex-basis: 100% }
  .masthead .tools { gap: 0 }
  main { padding: .75rem }
  .desk { grid-template-columns: minmax(0, 1fr) }
}
