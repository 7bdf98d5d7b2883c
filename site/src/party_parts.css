.drivers { display: grid; margin: 0; padding: 0; list-style: none }
.drivers li { display: flex; flex-wrap: wrap; gap: .4rem .75rem; align-items: center; padding-block: .65rem; border-top: 1px solid var(--border) }
.about { flex: 1 1 11rem; display: grid; min-width: 0; line-height: 1.4; overflow-wrap: anywhere }
.about strong { font-weight: 600 }
