header { display: flex; align-items: center; gap: 0.3rem; padding: 0.4rem 0.6rem 0.4rem 1rem }
h2 { margin: 0; font-size: 1.15rem; white-space: nowrap }
