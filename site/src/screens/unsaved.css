.unsaved { display: flex; grid-column: 1 / -1; justify-content: space-between; align-items: center; gap: 0.75rem }
button { flex: none }
