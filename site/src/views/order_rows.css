.line, .dropped {
  display: grid;
  grid-template-columns: 4.1rem minmax(0, 1fr) auto 3.5rem;
  align-items: center;
  gap: .5rem;
  padding: .28rem .2rem .28rem 1.4rem;
  border-radius: var(--radius);
  line-height: 1.25;
}
.line small, .dropped small { display: block; font-size: .76rem }
.what { overflow-wrap: anywhere }
.what b { font-size: .92rem; font-weight: 600 }
.start, .due, .length, .shift { font-family: var(--font-clock); font-size: .8rem }
.credit, .length, .kept { color: var(--muted-foreground) }
.shift { color: light-dark(#8a5a00, #ffc857); font-weight: 700 }
.breach, .lamp { color: var(--alarm); font-weight: 700 }

.on-air { background: color-mix(in srgb, var(--alarm) 9%, transparent) }

.requested { margin-block: .15rem; background: var(--tone-fill); color: #17130d; --muted-foreground: #3d3523; --panel: var(--tone-fill) }
.requested .when small { font-weight: 700 }

.dropped { margin-block: .15rem; outline: 1px dashed var(--alarm); outline-offset: -1px; color: var(--alarm); font-size: .92rem; font-weight: 600; overflow-wrap: anywhere }

.fixed { margin-block: .15rem; background: var(--fixed); color: var(--panel) }
.fixed .what { display: flex; align-items: center; gap: .35rem }
.fixed .length { color: inherit }

.open { color: var(--muted-foreground); background: repeating-linear-gradient(-45deg, transparent 0 5px, color-mix(in srgb, var(--border) 45%, transparent) 5px 6px) }
.open b { font-size: .82rem; font-weight: 400 }

.refusal { display: flex; align-items: center; gap: .25rem; margin: 0 .5rem; color: var(--alarm); font-size: .72rem; line-height: 1.3 }
.refusal::before, .refusal::after { content: ""; border-top: 1px dashed color-mix(in srgb, var(--alarm) 50%, transparent) }
.refusal::before { flex: 0 0 4.3rem }
.refusal::after { flex: 1 }

.open .link { margin-left: .6rem; font-size: .82rem }

/* The two buttons share the last column. */
.protect, .remove { grid-area: 1 / 4; width: 1.75rem; min-width: 0; height: 1.75rem; color: var(--muted-foreground) }
.remove { justify-self: end }
.protected { color: light-dark(#5538d0, #b9adff); font-weight: 700 }
.protected :global(svg) { fill: currentColor }
