.method { padding: 1rem }
.method.drawn { border-color: var(--ring) }
.details { --gap: var(--method-gap, 0.625rem) }
h3, p { margin: 0 }
h3 { font-size: 1.0625rem }
.tally { font-size: 0.8125rem }

.attempts { display: grid; gap: 0.625rem; margin: 0.125rem 0 0; padding: var(--attempts-space, 0.75rem) 0 0; border-top: var(--attempts-rule, 1px solid var(--border)); list-style: none }
.attempts li { margin: 0 }
.attempt { display: flex; align-items: start; gap: 0.625rem }
.attempt > div { flex: 1; min-width: 0; align-self: center }
.comment { display: -webkit-box; -webkit-box-orient: vertical; -webkit-line-clamp: var(--comment-lines, none); overflow: hidden; white-space: pre-line; overflow-wrap: anywhere }
.heading { display: flex; align-items: baseline; justify-content: space-between; gap: 0.5rem }
.heading > .row { gap: 0 0.5rem; align-items: baseline }
.attempt small { display: inline }
