header { display: flex; flex-wrap: wrap; align-items: center; gap: 0.3rem; padding: 0.4rem 0.6rem 0.4rem 1rem }
h2 { margin: 0; font-size: 1.15rem; white-space: nowrap }
.count { flex: 1; margin: 0 0.4rem; color: var(--muted-foreground); font-size: 0.82rem; white-space: nowrap }
