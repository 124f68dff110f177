header { display: flex; flex-wrap: wrap; align-items: center; gap: 0.3rem; padding: 0.4rem 0.6rem 0.4rem 1rem }
h2 { margin: 0; font-size: 1.15rem; white-space: nowrap }
.count { flex: 1; margin: 0 0.4rem; color: var(--muted-foreground); font-size: 0.82rem; white-space: nowrap }

.hint {
  margin: 0;
  padding: 0.25rem 1rem;
  border-bottom: 1px solid var(--rule);
  color: var(--muted-foreground);
  font-size: 0.8rem;
  text-align: center;
}
