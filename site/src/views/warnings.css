.alert { display: flex; align-items: center; justify-content: space-between; gap: 1rem; margin: 0; padding-inline: 1.25rem; border-radius: 0 }
.alert p { margin: 0 }
.alert button { flex: none }
