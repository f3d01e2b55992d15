.welcome { display: flex; align-items: center; justify-content: center; gap: 3.5rem; min-height: 100dvh; padding: 1.5rem 1rem }
.welcome > div { flex: 0 1 24rem; min-width: 0 }
h1, p { margin: 0 }
