.on-air-strip { display: flex; flex-wrap: wrap; align-items: center; gap: .3rem .9rem; padding: .4rem 1.25rem; background: #29232f; color: #f5f1ea }
.clock { color: #ffc857; font: 700 1.45rem/1.2 var(--font-clock) }
.transport { display: flex }
.transport button { color: inherit }

.playing { display: flex; flex: 1 1 19rem; align-items: center; gap: .7rem; min-width: 0 }
.sign { padding: .1rem .55rem; border-radius: 4px; background: #4a4352; font-size: .72rem; font-weight: 800; letter-spacing: .12em; text-transform: uppercase; white-space: nowrap }
.sign.lit { background: #d92c1e; box-shadow: 0 0 14px #ff4b3a88; color: white }
.title { overflow: hidden; font-weight: 600; text-overflow: ellipsis; white-space: nowrap }
progress { flex: 0 100 12rem; width: auto; min-width: 2rem; height: 5px }
.left { font: .85rem var(--font-clock); white-space: nowrap }
.show { margin: 0; color: #c9c1d2; font-size: .88rem; overflow-wrap: anywhere }

@media (max-width: 44rem) {
  .on-air-strip { padding-inline: .75rem }
}
