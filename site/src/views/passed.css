header, li { display: flex; align-items: center; justify-content: space-between; gap: .5rem }
ul { display: grid; gap: .3rem; margin: .4rem 0 0; padding: 0; list-style: none; outline: 0 }
li { margin: 0 }
li span { flex: 1; overflow-wrap: anywhere }
