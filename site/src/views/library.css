.library { display: grid; grid-template-columns: minmax(0, 1fr); gap: .75rem }
header { display: flex; flex-wrap: wrap; align-items: center; gap: .4rem }
header h2 { margin-right: auto }
.title b { font-weight: 600 }
.title small { display: block; color: var(--muted-foreground) }
.actions { display: flex; align-items: center; justify-content: end; gap: .15rem }
