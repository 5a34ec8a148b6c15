.order { display: flex; flex-direction: column; gap: .6rem; padding-inline: 0; padding-bottom: 0 }
header { display: flex; flex-wrap: wrap; align-items: center; gap: .25rem .6rem; padding-inline: var(--panel-padding) }
.with-request { color: var(--muted-foreground); font-size: .8rem; font-style: italic }
.swapped { order: 1; flex-basis: 100%; overflow-wrap: anywhere }

.hold { margin: -.4rem -.5rem -.4rem auto }
.breaches { margin: 0; padding-inline: var(--panel-padding); color: var(--alarm); font-size: .85rem; font-weight: 600 }

.scroller { position: relative; flex: 1; min-height: 0; padding-inline: .6rem; overflow-y: auto; outline: 0 }
.lines { margin: 0; padding: 0; list-style: none }
.lines > li { margin: 0 }

.aired { margin: 0 0 .3rem; padding: 0; border: 0 }
.aired summary { padding: .35rem .5rem; color: var(--muted-foreground); font-size: .85rem; font-weight: 500 }
.log { margin: .3rem 0 .5rem 1.4rem; font-size: .85rem }
.show-end { margin: .5rem 0; color: var(--muted-foreground); font-size: .85rem; text-align: center }

.sum { display: flex; justify-content: space-between; gap: .5rem; margin: 0; padding: .6rem var(--panel-padding); border-top: 1px solid var(--border) }
.sum div { position: relative; flex: 1; text-align: center }
.sum dt { color: var(--muted-foreground); font-size: .72rem; font-weight: 400 }
.sum dd { margin: 0; font: 600 .88rem var(--font-clock) }
.plus::before, .equals::before { position: absolute; bottom: -.15rem; left: -.55rem; color: var(--muted-foreground) }
.plus::before { content: "+" }
.equals::before { content: "=" }

/* Beside the desk, it fills the window's height and scrolls by itself. */
@media screen and (min-width: 72rem) {
  .order { position: sticky; top: 1rem; max-height: calc(100dvh - 8.5rem) }
}
