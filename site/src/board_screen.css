.route { display: block; padding: 0; overflow: hidden }
.route > header { display: flex; gap: .75rem; align-items: start; margin: 0; padding: 1rem 1.25rem }
.route > header > :global(svg) { flex: none; width: 1.5rem; height: 1.5rem; color: var(--primary-text) }
.route > header > div { flex: 1; min-width: 0 }
.route h2, .route p { margin: 0 }
.route h2 { font-family: var(--font-heading); font-size: 1.25rem }
.route h2 span { color: var(--primary-text) }

@media (max-width: 48rem) {
  .stats { grid-template-columns: none; grid-auto-flow: column; grid-auto-columns: 1fr; gap: .75rem }
  .stats dt { font-size: .8rem }
  .route > header { padding-inline: .9rem }
}
