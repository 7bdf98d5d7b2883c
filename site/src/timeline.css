.line { display: grid; grid-template-columns: 22rem minmax(0, 1fr); gap: 0 1rem; padding-inline: 1.25rem }
.days { grid-column: -2; display: grid; grid-template-columns: repeat(14, minmax(0, 1fr)); align-items: center }

.scale { margin: 0; padding-block: .35rem; background: var(--muted); border-top: 1px solid var(--border) }
.scale span { display: grid; text-align: center; font-size: .875rem; font-weight: 600; line-height: 1.25 }
.scale small { font-size: .7rem; font-weight: 400; color: var(--muted-foreground) }
.scale .today, .scale .today small { color: var(--primary-text); font-weight: 700 }

.party { margin: 0; padding-block: .9rem; border-top: 1px solid var(--border); box-shadow: inset 4px 0 var(--tone) }
.heading { padding: 0 1.25rem .5rem; --gap: .25rem .6rem }
.heading h3 { font-size: 1rem }

.advice { margin: 0; color: var(--tone-ink) }

.who { padding-block: .3rem; min-width: 0; line-height: 1.3 }
.who p { display: flex; flex-wrap: wrap; gap: 0 .4rem; align-items: center; margin: 0 }
.who strong { font-weight: 600 }

.lane {
  min-height: 1.75rem;
  background: linear-gradient(to right, var(--border) 1px, transparent 1px) 0 0 / calc(100% / 14) 100%;
  box-shadow: 1px 0 var(--border);
}
.lane > * { grid-row: 1 }
.bar { height: 1.25rem; margin-inline: 3px; border-radius: 1rem; background: var(--tone-soft); border: 1.5px solid var(--tone) }
.bar.began-earlier { margin-left: 0; border-left: 0; border-top-left-radius: 0; border-bottom-left-radius: 0 }
.bar.goes-on { margin-right: 0; border-right: 0; border-top-right-radius: 0; border-bottom-right-radius: 0 }
.bar.wait { display: grid; place-content: center; border-style: dashed; background: var(--card); color: var(--tone-ink); font-size: .7rem; font-weight: 700 }
.dot { width: .75rem; height: .75rem; border-radius: 50%; justify-self: center; background: var(--tone) }
.elsewhere { grid-column: 1 / -1; justify-self: center; padding-inline: .5rem; background: var(--card) }

@media (max-width: 56rem) {
  .line { grid-template-columns: minmax(0, 1fr); padding-inline: .9rem }
  .heading { padding-inline: .9rem }
}
