.request { display: grid; gap: 1rem; align-content: start }
.question { display: grid; gap: .4rem; margin: 0; padding: 0; border: 0; min-width: 0 }
.asking { display: flex; align-items: baseline; justify-content: space-between; gap: .5rem }
.asking button { font-size: .82rem }
.asking label, legend { padding: 0; font-size: .9rem; font-weight: 600 }
legend { margin-bottom: .4rem }
.question :global(#song) { width: 100%; height: 2.75rem; font-size: 1.05rem }

.suggestion { display: grid }
.suggestion small { color: var(--muted-foreground) }

.pair { display: grid; grid-template-columns: repeat(auto-fit, minmax(9rem, 1fr)); gap: .4rem }

.choice {
  display: grid;
  grid-template-columns: auto minmax(0, 1fr) auto;
  align-items: center;
  gap: 0 .55rem;
  padding: .4rem .6rem;
  border: 1px solid var(--border);
  border-radius: var(--radius);
  cursor: pointer;
}
.choice:has(:checked) { border-color: var(--primary); background: color-mix(in srgb, var(--primary) 9%, transparent) }
.choice input { margin: 0 }
.choice b { font-weight: 600 }
.choice small { display: block; color: var(--muted-foreground); font-size: .78rem; font-weight: 400 }
