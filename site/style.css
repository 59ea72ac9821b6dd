@import "stet/look";

@palette { color: #17695a; gray: warm }

/* Most people use this on a phone, standing at a scale, so the text and controls are large. */
:root { --font-size: 16px; --spacing: 4.25px; --radius: 10px }

/* Each stage has one color, wherever it's drawn. */
.stage-sorting { --stage: light-dark(#9a6214, #e0ac5c) }
.stage-washing { --stage: light-dark(#1f6fb0, #74b7ee) }
.stage-pelleting { --stage: light-dark(#7651b5, #b9a0ea) }
.stage-icon {
  display: inline-grid;
  place-items: center;
  flex: none;
  width: 2.25rem;
  height: 2.25rem;
  border-radius: 50%;
  color: var(--stage);
  background: color-mix(in srgb, var(--stage) 14%, transparent);
}
.badge.staged { color: var(--stage); background: color-mix(in srgb, var(--stage) 10%, transparent) }

.lot-cards { display: grid; grid-template-columns: repeat(auto-fill, minmax(min(18rem, 100%), 1fr)); gap: 1rem }
.lot-grid { display: grid; grid-template-columns: minmax(0, 1fr); gap: 2rem 2.5rem; padding-block-start: 0.75rem }
@media (min-width: 68rem) { .lot-grid { grid-template-columns: minmax(0, 3fr) minmax(0, 2fr) } }
/* Several payouts run down beside the chart and the chain, and leave no gap between those. */
@media (min-width: 68rem) {
  .lot-grid:has(.payout + .payout) { grid-template-rows: auto auto 1fr }
  .lot-grid > section:has(.payout + .payout) { grid-row: span 3 }
}
.lot-grid > section { margin: 0; padding: 0; border: 0 }
.list small { white-space: normal }
.list small.success { color: var(--success) }
.list small.warning { color: var(--warning) }
.list p { overflow-wrap: anywhere }
.sales .stats { grid-template-columns: repeat(auto-fit, minmax(8rem, 1fr)) }
.sales small, .sales .fate, .sales > p, .sales .facts dd { overflow-wrap: anywhere }
.payout + .payout { margin-block-start: 1.5rem }
.payout > h3 { margin: 0; font-size: 1rem }
.name-tag .badge { padding-block: 0 }
.history { font-size: 0.92rem }
.history .note { padding: 0.4rem 0.6rem; border-radius: 6px; background: var(--secondary); white-space: pre-line }
.report { --gap: 0.6rem }
.report > h2 { margin-block-start: 1rem }
@media (max-width: 40rem) { .stats { grid-template-columns: 1fr; row-gap: 0.75rem } }

/* A lot's number is its name, so it isn't aligned as a table's other numbers are. */
tr > :first-child { text-align: start }
th:first-child button { flex-direction: row; justify-content: start }
.row-link { font-weight: 600 }
.two-lines { display: grid }
.two-lines small { color: var(--muted-foreground); font-weight: normal }
.amount { white-space: nowrap; font-variant-numeric: tabular-nums }
.thirds { --column-width: 14rem; --gap: 1rem }
.full-width { max-width: none }
.note-form { gap: 0.5rem }
.short-form { max-width: 28rem }
.form-dialog { width: 30rem }
.form-dialog > h2 { margin-block-end: 1rem }
/* A correction's warning is inside that dialog, and would get its last child's margin and small text. */
dialog.weight-question { margin: auto; font-size: 1rem }
/* An error stays, and at the foot of a phone it would cover the links, or be covered by a refusal. */
.toast-list:has([data-kind=error]) { --toasts-inset: 4rem 1rem auto auto }
.me { display: flex; align-items: center; gap: 0.6rem; color: inherit; text-decoration: none }
.row > .language { margin-inline-start: auto }
.me small { display: block; color: var(--muted-foreground) }

.facts { display: grid; gap: 0.5rem; margin: 0 }
.facts > div { display: flex; justify-content: space-between; align-items: baseline; gap: 1rem }
.facts dt { color: var(--muted-foreground); font-weight: normal }
.facts dd { margin: 0; font-weight: 600; font-variant-numeric: tabular-nums; text-align: end }

/* A card that asks the reader to do something. */
.task { --gap: 0.75rem; border-color: var(--primary-text); background: var(--selected) }
.questions { --gap: 0.25rem; border-color: var(--destructive); background: var(--destructive-soft) }
.questions > h2 { flex-wrap: nowrap; color: var(--destructive) }
.inline-form { display: flex; flex-flow: row wrap; align-items: end; gap: 0.75rem }
.inline-form > div { flex: 1 1 12rem; max-width: 20rem }
.inline-form > button { align-self: end }
.inline-form > .form-error { flex-basis: 100% }

.doorway { max-width: 28rem }
.masthead { display: grid; justify-items: center; gap: 0.5rem; text-align: center }
.masthead svg { width: 3rem; height: 3rem; color: var(--primary-text) }
.masthead strong { font-size: 1.75rem }
.masthead p { color: var(--muted-foreground) }

.sign-in { width: 100%; max-width: 24rem; margin-inline: auto }
.signed-out { visibility: hidden }
.sign-in-again { width: 26rem; border: 0; background: none; box-shadow: none }
.sign-in-again[open] { display: grid; gap: 1rem }
.sign-in-again > .row { order: -1 }
.sign-in-again::backdrop { background: var(--background) }
fieldset[name=code] { display: contents }
