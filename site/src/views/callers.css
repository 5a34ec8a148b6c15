ul { display: grid; grid-template-columns: repeat(auto-fit, minmax(13rem, 1fr)); gap: .5rem; margin: 0; padding: 0; list-style: none }
li { display: grid; margin: 0 }

button {
  display: grid;
  grid-template-columns: auto minmax(0, 1fr);
  align-content: start;
  gap: .6rem;
  height: auto;
  padding: .6rem .7rem;
  border: 1px solid var(--border);
  border-radius: var(--radius);
  background: var(--desk);
  line-height: 1.3;
  text-align: left;
  white-space: normal;
}
button:hover { border-color: var(--song) }
button :global(svg) { margin-top: .15rem; color: var(--primary-text) }
small { display: block; color: var(--muted-foreground) }
