.doubtful, .differing { display: grid; grid-template-columns: minmax(0, 1fr); gap: .3rem; font-size: .88rem }
header { display: flex; align-items: center; justify-content: space-between; gap: .5rem }
header button { flex: none }
p { margin: 0 }

/* It scrolls, since one import may bring hundreds. The half line shows that there are more. */
ul { max-height: 6.5lh; margin: 0; overflow-y: auto; overflow-wrap: anywhere }
li { margin: 0 }
