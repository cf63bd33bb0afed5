@import "stet/look";

/* Blue ink on warm paper, set tight like a ledger. Red is kept for openings that are called off. */
@palette { color: #24508f; gray: warm }

:root { --spacing: 3.5px; --radius: 5px }

.shell > main { max-width: 76rem }
.short-form { max-width: 28rem }

.sign-in { width: 100%; max-width: 24rem; margin-inline: auto }
.signed-out { visibility: hidden }
.sign-in-again { width: 26rem; border: 0; background: none; box-shadow: none }
.sign-in-again[open] { display: grid; gap: 1rem }
.sign-in-again > .row { order: -1 }
.sign-in-again::backdrop { background: var(--background) }
fieldset[name=code] { display: contents }
