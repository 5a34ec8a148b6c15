.request { display: grid; gap: 1rem; align-content: start }
.question { display: grid; gap: .4rem; margin: 0; padding: 0; border: 0; min-width: 0 }
.asking { display: flex; align-items: baseline; justify-content: space-between; gap: .5rem }
.asking button { font-size: .82rem }
.asking label, legend { padding: 0; font-size: .9rem; font-weight: 600 }
legend { margin-bottom: .4rem }
.question :global(#song) { width: 100%; height: 2.75rem; font-size: 1.05rem }

.suggestion { display: grid }
.suggestion small { color: var(--muted-foreground) }

.pair { display: grid; grid-template-columns: repeat(auto-fit, minmax(9rem, 1fr)); gap: .4rem }
