.bench { display: grid; gap: 2rem; grid-template-columns: repeat(auto-fit, minmax(min(28rem, 100%), 1fr)); align-items: start }
.bench > div { display: grid; gap: 2rem }
section { display: grid; gap: .75rem; margin: 0; padding-top: .75rem; border-top: 2px solid var(--foreground) }
section > * { margin: 0 }
