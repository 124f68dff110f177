.notebook { display: grid; gap: 0.4rem; padding: 0.8rem 1rem }
textarea { max-height: 16rem; font: 1.05rem/1.4 var(--font-heading) }
details { margin: 0; border: 0 }
details p { margin: 0.5rem 0 0; font-size: 0.85rem }
