article { align-content: start }
.updates { display: grid; margin: 0; padding: 0; list-style: none }
.updates li { padding-block: .5rem; border-top: 1px solid var(--border) }
