#alerts { --gap: 0.75rem; padding: 1rem; border-radius: calc(var(--radius) * 2); background: var(--destructive-soft) }
h2 { display: flex; align-items: center; gap: 0.375rem; margin: 0; color: var(--destructive) }
h3 { margin: 0; font-size: 1.125rem; color: var(--destructive) }
.cards { grid-template-columns: repeat(auto-fit, minmax(min(26rem, 100%), 1fr)); gap: 0.75rem; margin: 0 }
.card { --gap: 0.5rem; align-content: start; padding: 1rem }
p { margin: 0 }
q { display: -webkit-box; -webkit-box-orient: vertical; -webkit-line-clamp: 2; overflow: hidden; overflow-wrap: anywhere }
