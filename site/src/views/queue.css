/* The sortable rows are restyled to match the lines that can't be dragged. */
.to-come :global(.sortable) { gap: 0; min-height: 0; margin: 0; padding: 0 }
.to-come :global(.sortable-row) { position: relative; display: block; margin: 0; padding: 0; border: 0; background: var(--panel) }
.to-come :global(.sortable-handle) { position: absolute; bottom: .3rem; left: -.3rem; margin: 0; opacity: .7 }
