.offer, .preview { padding: .75rem 1rem; border-radius: var(--radius); background: var(--tone-soft) }
.offer { display: flex; flex-wrap: wrap; gap: .5rem 1rem; align-items: center }
.offer p { flex: 1 1 14rem; max-width: none }
.preview { display: grid; gap: .4rem }
