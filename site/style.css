@import "stet/look";

/* Red is kept for shortcuts, so the app's own color is the blue of a crash pad, on warm plywood grays. */
@palette { color: #2451b8; gray: warm }

:root { --radius: 0.625rem }

.back { display: inline-flex; align-items: center; gap: 0.375rem; width: fit-content; color: var(--muted-foreground); text-decoration: none }
.back:hover { color: var(--foreground) }
main.flow > .back + * { margin-top: 0.5rem }
.short-form { max-width: 28rem }
.cards { display: grid; grid-template-columns: repeat(auto-fill, minmax(min(17rem, 100%), 1fr)); gap: 1rem; padding: 0; list-style: none }
.cards a { height: 100%; color: inherit; text-decoration: none }
.cards a:hover { border-color: var(--ring) }
h1, h2, h3 { overflow-wrap: anywhere }

.sign-in { width: 100%; max-width: 24rem; margin-inline: auto }
.signed-out { visibility: hidden }
.sign-in-again { width: 26rem; border: 0; background: none; box-shadow: none }
.sign-in-again[open] { display: grid; gap: 1rem }
.sign-in-again > .row { order: -1 }
.sign-in-again::backdrop { background: var(--background) }
fieldset[name=code] { display: contents }
.grow { flex: 1; min-width: 0 }
