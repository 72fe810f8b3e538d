.book-title { display: grid; grid-template-columns: 1.9rem 1fr; align-items: center; gap: 0.75rem; padding-block: 0.25rem }
