.method { --gap: 0.625rem; padding: 1rem }
.method.drawn { border-color: var(--ring) }
.method.shortcut.drawn { border-color: var(--destructive) }
.method.shortcut h3 { color: var(--destructive) }
h3, p { margin: 0 }
h3 { font-size: 1.0625rem }
.tally { font-size: 0.8125rem }

.attempts { display: grid; gap: 0.625rem; margin: 0.125rem 0 0; padding: 0.75rem 0 0; border-top: 1px solid var(--border); list-style: none }
.attempts li { margin: 0 }
.attempt { display: flex; align-items: start; gap: 0.625rem }
.attempt > div { flex: 1; min-width: 0; align-self: center }
.comment { white-space: pre-line; overflow-wrap: anywhere }
.decision { padding-top: 0.75rem; border-top: 1px solid var(--border); outline: none }
.heading { display: flex; align-items: start; justify-content: space-between; gap: 0.5rem }
.heading > .row { gap: 0 0.5rem; align-items: baseline }
.attempt small { display: inline }
