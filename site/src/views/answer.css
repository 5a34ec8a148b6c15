.answer { display: flex; flex-direction: column; gap: .9rem; padding-top: 0; overflow: hidden; outline: 0 }

/* The band reaches the panel's edges, and has the verdict's color. */
header {
  display: grid;
  gap: .3rem;
  margin: 0 calc(-1 * var(--panel-padding));
  padding: 1.1rem var(--panel-padding);
  background: var(--tone-fill);
  color: #17130d;
  transition: background-color .25s;
}
.waiting header { background: none; color: inherit; padding-bottom: 0 }
.waiting .timing { color: var(--muted-foreground); font-weight: 400 }

.answer .headline {
  color: inherit;
  font-size: clamp(1.5rem, 2.2vw, 2.1rem);
  font-weight: 800;
  letter-spacing: -.025em;
  line-height: 1.1;
  text-transform: none;
  overflow-wrap: anywhere;
}
p { margin: 0 }
.timing, .coming { font-size: 1rem; font-weight: 600; font-variant-numeric: tabular-nums }
.coming { overflow-wrap: anywhere }
.effect { font-size: .88rem }

h3 { margin: 0 0 .5rem; font-size: .9rem }
ul { display: grid; gap: .6rem; margin: 0; padding: 0; list-style: none }
li { display: grid; grid-template-columns: auto minmax(0, 1fr); gap: .6rem; margin: 0; font-size: .88rem }
li :global(svg) { margin-top: .2rem; color: var(--muted-foreground) }
li b { margin-right: .5rem; font-weight: 600 }
li small { display: inline-block; color: var(--muted-foreground); font-variant-numeric: tabular-nums }
li p { color: var(--muted-foreground); line-height: 1.35 }
.all-clear ul { gap: .2rem }

.alert { font-size: .88rem; overflow-wrap: anywhere }
.hint { padding: .5rem .7rem; border-radius: var(--radius); background: var(--desk); font-size: .88rem }

footer { display: flex; flex-wrap: wrap; gap: .5rem; margin-top: auto }
footer input { flex: 1 1 7rem; width: 7rem }
footer .swap { max-width: 100%; height: auto; padding-block: .4rem; white-space: normal; overflow-wrap: anywhere }
