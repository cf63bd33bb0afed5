@import "stet/look";

/* Blue ink on warm paper, set tight like a ledger. Red is kept for openings that are called off. */
@palette { color: #24508f; gray: warm }

:root { --spacing: 3.5px; --radius: 5px; --stop: #b3191f }

.shell > main { max-width: 76rem }
.alert { max-width: none }

/* Any of these may name a unit that's wider than a phone. */
h1, h2, p { overflow-wrap: anywhere }

input[role=combobox] { width: 100% }
.short-form { max-width: 28rem }

.sign-in { width: 100%; max-width: 24rem; margin-inline: auto; padding: 1.75rem; border-top: 5px solid var(--primary) }
main > .sign-in { margin-top: 12vh }
.signed-out { visibility: hidden }
.sign-in-again { width: 26rem; border: 0; background: none; box-shadow: none }
.sign-in-again[open] { display: grid; gap: 1rem }
.sign-in-again > .row { order: -1 }
.sign-in-again::backdrop { background: var(--background) }

.filters select { width: auto }
.filters .segmented { flex-wrap: wrap; max-width: 100%; height: auto }
.history div { overflow-wrap: anywhere }

/* On a phone, the menu's count would otherwise be red. */
@media (width <= 48rem) {
  .shell nav .badge { background: var(--primary); color: var(--primary-foreground) }
}

/* The ledger. */
.ledger .trip { --row-background: var(--muted); background: var(--muted) }
.ledger .trip td { color: var(--muted-foreground); font-weight: 400; white-space: normal }
.trip h2 { margin: 0; font-size: 1em; color: var(--foreground) }
.trip button { border: 1px solid var(--primary-text); background: var(--card); color: var(--primary-text) }
.trip-address { display: inline-flex; align-items: center; gap: 0.2rem }

/* A unit that doesn't fit beside its time goes under it, and is broken only if it doesn't fit there. */
.time-and-unit { display: flex; flex-wrap: wrap; align-items: baseline; font-variant-numeric: tabular-nums }
.time-and-unit time { width: 4.75rem }
.time-and-unit :is(small, div) { width: 100% }
.time-and-unit small { color: var(--muted-foreground); font-weight: 400; overflow-wrap: anywhere }
.time-and-unit button { margin-block: 0.3rem }
.unit { font-weight: 650; overflow-wrap: anywhere }
.status-cell { display: flex; flex-wrap: wrap; align-items: center; justify-content: space-between; gap: 0 0.5rem }
.call-off { white-space: normal; text-align: start }
.badge.stop { background: var(--stop); border-color: var(--stop); color: white }
.opening[data-status=called_off] { --row-background: color-mix(in srgb, var(--stop) 9%, var(--background)) }
.opening[data-status=called_off] time { text-decoration: line-through }

/* Up to this width, the data table draws each row as a card. */
@media (width <= 48rem) {
  .ledger { margin-inline: -1rem; padding: 0; max-width: none }
  .ledger tbody tr { padding: 0.6rem 1rem }
  .ledger .trip { display: block; border-top: 3px double var(--input) }
  .ledger .trip td { display: block }
  .trip .row { row-gap: 0.25rem }
}

@media (width > 48rem) {
  .ledger { margin-inline: 0; padding: 0; border: 1px solid var(--input); border-radius: var(--radius) }
  .ledger :is(td, th) { padding: 0.2rem 0.6rem; height: 2.25rem }
  .ledger :is(td, th) + :is(td, th) { border-inline-start: 1px solid var(--border) }
  .ledger .trip:not(:first-child) td { border-top: 3px double var(--input) }
  .ledger td.place { width: 19%; white-space: normal }
  .ledger thead th:last-child { width: 14.5rem }
}

/* On a tablet, the status and the end of a manager's menu would otherwise be pushed out of view. */
@media (48rem < width < 64rem) {
  .shell nav svg { display: none }
  .ledger table { width: 100%; min-width: 0 !important; table-layout: fixed }
  .ledger thead th:first-child { width: 12rem }
  .ledger thead th:last-child { width: 11rem }
}

/* A place on an opening. */
.slot { display: flex; align-items: center; gap: 0.25rem; outline: none; white-space: normal }
.holder { min-width: 0; overflow-wrap: anywhere }
.holder small { display: inline-block }
.me { display: inline-block; padding: 0.05rem 0.6rem; border-radius: var(--radius); background: var(--primary); color: var(--primary-foreground) }
.sign-up { border: 1px dashed var(--primary-text); background: none; box-shadow: none; color: var(--primary-text) }
.sign-up:hover { border-style: solid; background: var(--accent) }
.crew li { align-items: center; min-height: 3rem }
.place-title { flex: none; width: 6rem }

/* The instruction to leave a lock alone. */
.warnings { --gap: 0.4rem; padding-bottom: 0.5rem }
.warnings.unconfirmed { position: sticky; top: 3.5rem; z-index: 5; max-height: 65dvh; overflow-y: auto }
.stop-sign { display: flex; flex-wrap: wrap; align-items: center; gap: 0.75rem 1rem; padding: 1rem 1.25rem; border-radius: var(--radius); background: var(--stop); color: white; print-color-adjust: exact }
.stop-sign > svg { width: 2.25rem; height: 2.25rem }
.stop-sign > div { flex: 1 1 14rem }
.stop-sign h2 { margin: 0; font-size: 1.4rem; color: inherit }
.stop-sign button { border-color: white; background: white; color: var(--stop); font-weight: 650; outline-color: white }

/* The instruction to check first follows its reader too, above any of those. */
.out-of-touch { position: sticky; top: 3.5rem; z-index: 6 }
.out-of-touch ~ .warnings.unconfirmed { top: 9rem; max-height: min(65dvh, 100dvh - 13rem) }

/* An opened unit's record. */
.unit-record h2, .unit-record dl { margin: 0 }
.unit-record dl { display: block }
.unit-record dt { color: var(--muted-foreground) }
.unit-record dd { margin: 0 0 0.6rem; white-space: pre-wrap; overflow-wrap: anywhere }
.unit-record form { max-width: 40rem }
.unit-record textarea { min-height: 9rem }
.progress { font-weight: 600 }

/* An opening's screen is printed for the tenant's file. Once it's opened, any warning is another opening's. */
@media print {
  .one-opening > header, .one-opening :is(button, form), #notices, .retrying,
  :is(.warnings, .out-of-touch):has(~ .unit-record) { display: none }
}
