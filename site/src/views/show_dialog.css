.spot { display: grid; grid-template-columns: minmax(0, 1fr) 5.8rem 4.2rem 1.9rem; align-items: center; gap: .4rem }
.spot input { width: 100% }
.spot b { font-weight: 600 }
.heading { color: var(--muted-foreground); font-size: .82rem }
.add { justify-self: start }
.handover { font-weight: 600 }
