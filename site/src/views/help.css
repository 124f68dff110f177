.help { width: 46rem; max-width: calc(100vw - 1.5rem); background: var(--sheet) }
header, footer { display: flex; align-items: center; justify-content: space-between }
h2 { margin: 0; font-size: 1.5rem }
h3 { margin: 1.2rem 0 0.5rem; font: bold 1.15rem var(--font-heading) }

.gallery {
  display: grid;
  grid-template-columns: repeat(auto-fill, minmax(13rem, 1fr));
  gap: 0.7rem;
  padding: 0;
  list-style: none;
}

.gallery li { display: flex; align-items: center; gap: 0.6rem; margin: 0 }
.gallery svg { flex: none; width: 4rem }
.gallery span { display: grid; line-height: 1.2 }
