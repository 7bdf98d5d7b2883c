.welcome {
  min-height: 100dvh;
  display: grid;
  grid-template: 1fr auto / 1fr minmax(0, 30rem) minmax(0, 24rem) 1fr;
  gap: 2rem 3rem;
  align-items: center;
  padding: 3rem 0 0;
  background: linear-gradient(#fdf6ea, #f9d9a8);
}

.pitch { grid-column: 2; display: grid; gap: 1rem }
.pitch > * { margin: 0 }
.pitch h1 { font-size: clamp(2.2rem, 6vw, 3.6rem); line-height: 1.05 }
.pitch h1 + p { font-size: 1.2rem }
.pitch ol { display: grid; gap: .4rem; margin: 0; padding-inline-start: 1.4rem }
.pitch li::marker { color: var(--primary-text); font-weight: 700 }

.landscape { grid-column: 1 / -1; width: 100%; height: max(9rem, 16.7vw); display: block }
.sun { fill: #f6b042 }
.ranges { fill: #d98b5b }
.plain { fill: #b4441b }
.road { stroke: #e9b082; stroke-width: 12 }
.vehicle { fill: #2d1a12 }

@media (prefers-color-scheme: dark) {
  .welcome { background: linear-gradient(#171320, #4a2418) }
  .sun { fill: #e0803a }
  .ranges { fill: #6b3524 }
  .plain { fill: #8a3a1c }
  .road { stroke: #b9703f }
}

@media (max-width: 56rem) {
  .welcome { grid-template: auto 1fr auto / minmax(0, 1fr); padding-top: 2rem }
  .pitch { grid-column: 1; padding-inline: 1.25rem }
  .welcome > :global(.sign-in) { width: calc(100% - 2.5rem) }
}
