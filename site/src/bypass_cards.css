.bypass { --gap: 0.625rem; --attempts-rule: none; padding: 1rem }
.bypass.drawn { border-color: var(--destructive) }
.bypass.closed { --comment-lines: 3 }
h3, p { margin: 0 }
h3 { font-size: 1.0625rem; color: var(--destructive) }
.about { gap: 0 0.75rem; align-items: baseline }
.totals { font-size: 0.8125rem }
.methods { display: grid; gap: 0.75rem; margin: 0; padding: 0; list-style: none }
.methods > li { margin: 0; padding-top: 0.5rem; border-top: 1px solid var(--border) }

/* Each button keeps its own place, so that a second press on it doesn't land on the other. Whether
   they share the answer's line depends only on the card's width. */
.decision { display: flex; flex-wrap: wrap; gap: 0.375rem 0.5rem; align-items: center; justify-content: end; outline: none }
.decision > .status { flex: 1 1 15rem }
.answers { display: grid; grid-template-columns: 6.25rem 5rem; gap: 0.5rem }
.allow { grid-column: 2 }

/* A closed card has to fit on a phone, whose buttons and text are larger. */
@media (max-width: 34rem) {
  .bypass { --gap: 0.375rem; --method-gap: 0.375rem; --attempts-space: 0; padding-block: 0.625rem }
}
