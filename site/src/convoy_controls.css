.latecomer { display: flex; gap: 1rem; align-items: center; padding: .5rem .75rem; border-radius: var(--radius); background: var(--tone-soft) }
.latecomer p { flex: 1 }
