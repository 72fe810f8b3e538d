input { flex: 0 1 20rem; width: 20rem; min-width: 0 }

.books {
  display: grid;
  grid-template-columns: repeat(auto-fill, minmax(min(10.5rem, 40%), 1fr));
  gap: 2rem;
  padding: 0;
  list-style: none;
}

.books a { display: block; color: inherit; text-decoration: none }
.books :global(.cover) { transition: translate 0.15s }
.books a:hover :global(.cover) { translate: 0 -4px }
h2 { margin-top: 0.8rem; font-size: 1.2rem; line-height: 1.2 }
.row { --gap: 0.3rem; margin-top: 0.4rem }
