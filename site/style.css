@import "stet/look";

/* Red earth. The build works out the page's other colors from this one. */
@palette { color: #b4441b; gray: warm }

:root {
  --font-heading: Rockwell, "Roboto Slab", Charter, Georgia, "DejaVu Serif", serif;
  --radius: .5rem;
  --font-size: 1rem;
}

/* Anything that people type may be one long word. */
body { overflow-wrap: anywhere }
td.wraps, td dialog { white-space: normal }

tr:has(.overdue) { --row-background: var(--destructive-soft) }
.progress.danger { background: var(--destructive); color: var(--background); font-weight: 700 }
.overdue-count { max-width: none; margin-bottom: 1.25rem; font-weight: 700 }
.overdue-count a { color: inherit }

.eyebrow { color: var(--primary-text); font-size: .8rem; font-weight: 700; letter-spacing: .08em; text-transform: uppercase }
.cards { display: grid; gap: 1rem; grid-template-columns: repeat(auto-fill, minmax(min(20rem, 100%), 1fr)) }
.card p { margin-block: 0 }
.party-card, .plan, .track { gap: .75rem }
.main-and-side { display: grid; gap: 1rem; grid-template-columns: minmax(0, 3fr) minmax(0, 2fr); align-items: start }
.trip { display: grid; column-gap: 1rem; grid-template: "top top" auto "main plan" auto "main details" 1fr / minmax(0, 3fr) minmax(0, 2fr); align-items: start }
.trip > * { grid-area: main; margin-block: 0 1rem }
.trip > .top { grid-area: top }
.trip > .plan { grid-area: plan }
.trip > .details { grid-area: details }
.pair { display: grid; gap: 1rem; grid-template-columns: repeat(auto-fit, minmax(9rem, 1fr)); align-items: start }
.facts { display: grid; gap: .75rem; margin: 0 }
.facts > div { display: grid; gap: .1rem }
.facts dt { color: var(--muted-foreground); font-size: .85rem }
.facts dd { margin: 0; font-weight: 500 }
.track > header { margin: 0 }
.drivers { display: grid; margin: 0; padding: 0; list-style: none }
.choices { border: 0; padding: 0; margin: 0 }
.choices label { border: 1px solid var(--input); border-radius: var(--radius); padding: .7rem .9rem; cursor: pointer }
.choices label:has(:checked) { border-color: var(--ring); background: var(--selected) }
.trip-form { max-width: 44rem }
.trip-form [role=status]:empty { display: none }
.trip-form h2:not(:first-of-type) { margin-top: 1rem }
.refusal { max-width: 36rem; margin: 3rem auto; padding-inline: 1rem }
.account { text-decoration: none }

/* A mechanic's six links only fit across a tablet without the name and the icons. */
@media (min-width: 40rem) and (max-width: 72rem) {
  .shell:has([href="/workshop"]) > header :is(.brand span, nav svg) { display: none }
}

@media (max-width: 48rem) {
  .main-and-side { grid-template-columns: minmax(0, 1fr) }
  .trip { grid-template: "top" "main" "plan" "details" / minmax(0, 1fr) }
  .brand { font-size: .9rem }
}

/* A party has the same color on every screen. */
.tone-alone { --tone: var(--warning-mark); --tone-soft: var(--warning-soft); --tone-ink: var(--warning) }
.tone-suggested { --tone: var(--ink-1); --tone-soft: var(--tint-1); --tone-ink: var(--ink-1) }
.tone-confirmed { --tone: var(--success-mark); --tone-soft: var(--success-soft); --tone-ink: var(--success) }
.party-card { border-top: 4px solid var(--tone) }
.party-card > :is(h2, h3) { font-family: var(--font-heading); font-size: 1.35rem; line-height: 1.25 }
.badge.standing { background: var(--tone-soft); color: var(--tone-ink) }

/* Signing in */
.sign-in { width: 100%; max-width: 24rem; margin-inline: auto }
.signed-out { visibility: hidden }
.sign-in-again { width: 26rem; border: 0; background: none; box-shadow: none }
.sign-in-again[open] { display: grid; gap: 1rem }
.sign-in-again > .row { order: -1 }
.sign-in-again::backdrop { background: var(--background) }
fieldset[name=code] { display: contents }
