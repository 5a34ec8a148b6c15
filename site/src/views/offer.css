.offer { display: grid; gap: .4rem; min-width: 0; margin: 0; padding: 0; border: 0; font-variant-numeric: tabular-nums; overflow-wrap: anywhere }
legend { margin-bottom: .5rem; padding: 0; font-size: .9rem; font-weight: 600 }
.plan, .no-swap { margin: 0; font-size: .88rem; font-weight: 600 }
