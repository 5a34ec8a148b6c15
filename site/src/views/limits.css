header { display: flex; align-items: center; justify-content: space-between }
.limits > p { max-width: 42rem; margin: .25rem 0 1rem }

.rule { display: flex; flex-wrap: wrap; align-items: center; gap: .5rem 1.5rem; padding-block: 1rem; border-top: 1px solid var(--border) }
.rule > :first-child { flex: 0 1 22rem }
.rule label { display: flex; align-items: center; gap: .6rem }
.rule b { font-size: 1.05rem; font-weight: 600 }
.rule small { display: block; color: var(--muted-foreground) }

.sentence { display: flex; flex-wrap: wrap; align-items: center; gap: .45rem }
.sentence input { width: auto }
.sentence input[inputmode] { width: 3.8rem; text-align: center }
input:invalid { border-color: var(--alarm) }
