.timeline { --names: 11.5rem; --behind: light-dark(#f8c3ba, #6b2d29); --ahead: light-dark(#fbe3df, #3d2426) }
header { display: flex; flex-wrap: wrap; align-items: baseline; justify-content: space-between; gap: .3rem 1rem }

.legend { display: flex; flex-wrap: wrap; gap: .1rem 1rem; margin: 0; padding: 0; color: var(--muted-foreground); font-size: .78rem; list-style: none }
.legend li { display: flex; align-items: center; gap: .35rem; margin: 0 }
.legend i { width: 1.1rem; height: .7rem; border-radius: 2px }

.chart { position: relative; display: grid; gap: .3rem; margin: .5rem .5rem .9rem 0 }
.axis { position: relative; height: 1rem; margin-left: var(--names); color: var(--muted-foreground); font: .72rem var(--font-clock) }
.axis span { position: absolute; translate: -50% }

.lane { display: grid; grid-template-columns: var(--names) minmax(0, 1fr); align-items: center }
.name { padding-right: .6rem; font-size: .84rem; line-height: 1.2; overflow-wrap: anywhere }
.name b { display: block; font-weight: 600 }
.name small { color: var(--muted-foreground); font-size: .74rem }

.track { position: relative; height: 2.1rem; overflow: hidden; border-radius: 5px; background: var(--desk) }
.track > * { position: absolute }
.strip { height: 1.7rem }

.block { inset-block: .3rem; min-width: 3px; border-right: 1px solid var(--panel); border-radius: 3px; background: var(--song); transition: left .3s, right .3s }
.strip .block { inset-block: 0 }
.block.aired { background: color-mix(in srgb, var(--song) 55%, var(--desk)) }
.block.fixed { background: var(--fixed) }
.block.requested { z-index: 1; background: var(--tone-fill); box-shadow: inset 0 0 0 1.5px #17130d }

.closed { inset-block: 0 }
.ahead { background: repeating-linear-gradient(-45deg, var(--behind) 0 2px, var(--ahead) 2px 6px) }
.behind { background: var(--behind) }
.closed.behind { z-index: 1 }
.clean_hours { background: light-dark(#c9e3f5, #1f3f57) }
.limit .block, .title { z-index: 2 }
.limit .block { inset-block: .15rem 50% }
.limit .block.low { inset-block: 50% .15rem }

.title { top: .1rem; padding-inline: .25rem; font-size: .72rem; line-height: 1.3; white-space: nowrap }
.title.low { top: auto; bottom: .1rem }
.title.before { translate: -100% }

.tried { height: 1.35rem; overflow: visible; background: none }
.tried span { top: 50%; z-index: 4; display: grid; place-items: center; translate: -50% -50%; font-size: .75rem }
.no { color: var(--alarm) }
.yes { width: 1.3rem; height: 1.3rem; border: 1.5px solid #17130d; border-radius: 50%; background: var(--tone-fill); color: #17130d; transition: left .3s }

.markers { position: absolute; inset: 1.1rem 0 0 var(--names); z-index: 3; pointer-events: none }
.markers span { position: absolute; inset-block: 0 }
.place { border-left: 1.5px dashed var(--foreground); transition: left .3s }
.now { border-left: 2px solid var(--alarm) }
.now b { position: absolute; top: 100%; translate: -50%; color: var(--alarm); font-size: .72rem }

@media (max-width: 44rem) {
  .timeline { --names: 0px }
  .lane { grid-template-columns: minmax(0, 1fr); gap: .15rem }
  .name { position: relative; z-index: 4; display: flex; flex-wrap: wrap; gap: 0 .5rem; align-items: baseline; background: var(--panel) }
}

@media (prefers-reduced-motion: reduce) {
  .block, .yes, .place { transition: none }
}
