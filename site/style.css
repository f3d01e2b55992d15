@import "stet/look";

/* Red is kept for shortcuts, so the app's own color is the blue of a crash pad, on warm plywood grays. */
@palette { color: #2451b8; gray: warm }

:root { --radius: 0.625rem }

.back { display: inline-flex; align-items: center; gap: 0.375rem; width: fit-content; color: var(--muted-foreground); text-decoration: none }
.back:hover { color: var(--foreground) }
main.flow > .back + * { margin-top: 0.5rem }
.short-form { max-width: 28rem }
.cards { display: grid; grid-template-columns: repeat(auto-fill, minmax(min(17rem, 100%), 1fr)); gap: 1rem; padding: 0; list-style: none }
.cards a { height: 100%; color: inherit; text-decoration: none }
.cards a:hover { border-color: var(--ring) }
h1, h2, h3 { overflow-wrap: anywhere }

/* Put this round any text that has someone's name, which may be one word of 100 letters. */
.named { min-width: 0; white-space: normal; overflow-wrap: anywhere }

/* The bar grows to hold its account's name. */
.shell > header { height: auto; min-height: 3.25rem }
.shell > header > .row { flex: 0 1 auto; min-width: 0; max-width: 28rem }
.shell > header > .row button { max-width: 100%; text-align: start }
.shell > header > :is(.brand, nav) { flex-shrink: 0 }

.sign-in { width: 100%; max-width: 24rem; margin-inline: auto }
.signed-out { visibility: hidden }
.sign-in-again { width: 26rem; border: 0; background: none; box-shadow: none }
.sign-in-again[open] { display: grid; gap: 1rem }
.sign-in-again > .row { order: -1 }
.sign-in-again::backdrop { background: var(--background) }
fieldset[name=code] { display: contents }
.grow { flex: 1; min-width: 0 }

/* A wall, which stays in view, with whatever is said about it at its side. */
.beside-wall { display: grid; grid-template-columns: minmax(0, clamp(18rem, (100dvh - 19rem) / 1.3, 28rem)) minmax(0, 1fr); gap: 2rem; align-items: start }
.beside-wall > aside { position: sticky; top: 4.5rem; display: grid; gap: 0.625rem }
.beside-wall > aside > p { margin: 0 }
@media (max-width: 50rem) {
  .beside-wall { grid-template-columns: minmax(0, 1fr); gap: 1.25rem }
  .beside-wall > aside { position: static; width: min(100%, 26rem); margin-inline: auto }
}

.holds-yellow { --hold: #f5cb14; --on-hold: #2a2200 }
.holds-orange { --hold: #f57c1f; --on-hold: #2b1200 }
.holds-pink { --hold: #f472b6; --on-hold: #33061d }
.holds-red { --hold: #cf2a2a; --on-hold: #fff }
.holds-purple { --hold: #7c3fd1; --on-hold: #fff }
.holds-blue { --hold: #1f6fd0; --on-hold: #fff }
.holds-green { --hold: #17803f; --on-hold: #fff }
.holds-black { --hold: #27272a; --on-hold: #fff }
.holds-white { --hold: #fafafa; --on-hold: #27272a }

.route-fields { display: grid; grid-template-columns: 2fr 1fr 1fr; gap: 1rem }
.hold-choices { display: flex; flex-wrap: wrap; gap: 0.5rem }
.hold-choices label { display: flex; align-items: center; gap: 0.375rem; padding: 0.375rem 0.75rem; border: 1px solid var(--border); border-radius: 2rem; font-weight: 600 }
.hold-choices label:has(:checked) { background: var(--warning-soft); border-color: var(--warning-mark) }
label.inline { display: flex; align-items: center; gap: 0.5rem }
label.inline input { width: 3.5rem }
@media (max-width: 34rem) {
  .route-fields { grid-template-columns: 1fr 1fr }
  .route-fields > :first-child { grid-column: 1 / -1 }
}

.crew > li { align-items: center; gap: 0.5rem 0.75rem }
.crew > li > .row { flex-wrap: wrap; max-width: 100% }

.findings { --gap: 1.75rem }
.beside-wall section.stack { --gap: 0.75rem; outline: none }
.beside-wall section > h2 { margin: 0 }
#wall { scroll-margin-block: 4.5rem }
@media (min-width: 50.01rem) {
  .beside-wall.with-lead { grid-template-rows: auto 1fr; row-gap: 1.75rem }
  .with-lead > aside { grid-area: 1 / 1 / 3 }
}

.when-climbed { padding: 0.75rem 1rem 1rem; border: 1px solid var(--warning-mark); border-radius: var(--radius); background: var(--warning-soft) }
.when-climbed legend { float: inline-start; width: 100%; font-weight: 600 }

/* A route's name, after a hold in its color. */
.route-name { font-weight: 600; overflow-wrap: anywhere }
.route-name::before { content: ""; display: inline-block; width: 1em; height: 0.9em; margin-inline-end: 0.5em; vertical-align: -0.1em; border-radius: 38% 62% 46% 54% / 56% 44% 56% 44%; background: var(--hold); box-shadow: 0 0 0 1px #8886 }

.crossing { font-weight: 600 }
.shell nav .badge.danger { background: var(--destructive-fill); color: var(--destructive-foreground) }
main.flow > #alerts + * { margin-top: 2rem }
.alert { max-width: none }
