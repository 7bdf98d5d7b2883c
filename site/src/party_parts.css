li { display: flex; flex-wrap: wrap; gap: .4rem .75rem; align-items: center; padding-block: .65rem; border-top: 1px solid var(--border) }
.about { flex: 1 1 12rem; display: grid; min-width: 0; line-height: 1.4 }
.about strong { font-weight: 600 }
.controls { display: flex; gap: .25rem; align-items: center; margin-inline-start: auto }
