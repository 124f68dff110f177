h2 { margin: 0; padding: 0.55rem 1rem; font-size: 1.15rem }
ol { margin: 0; padding: 0; outline: none }
li { display: flex; align-items: center; gap: 0.4rem; margin: 0; padding: 0.3rem 0.6rem 0.3rem 1rem; border-top: 1px solid var(--rule) }
span { flex: 1; min-width: 0; overflow-wrap: anywhere }
small { color: var(--muted-foreground) }
