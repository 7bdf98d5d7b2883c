.watch { display: grid; grid-template-columns: minmax(0, 1fr); gap: .75rem; margin-bottom: 2rem; padding-top: .75rem; border-top: 2px solid var(--foreground) }
.watch > * { margin: 0 }
.who, .buttons { display: flex; gap: .25rem; align-items: center }
.who > div { flex: 1; display: grid; min-width: 0 }
.who small { font-weight: 400 }
.buttons { flex-wrap: wrap }
.who { padding-inline-start: .5rem; border-inline-start: 4px solid transparent }
.who.overdue { border-color: var(--destructive) }

/* On a tablet, the days and the badge give way, so that names aren't broken into letters. */
@media (width > 48rem) {
  .who { min-width: 9rem }
  .watch :global(td.wraps) { min-width: 5.5rem }
}

@media (48rem < width <= 64rem) {
  .watch :global(:is(td, th)) { padding-inline: .4rem }
  .watch :global(:is(td:not(.wraps), .progress)) { white-space: normal; overflow-wrap: normal }
  .watch :global(dialog) { overflow-wrap: anywhere }
}
