.shelf {
  display: grid;
  grid-template-columns: repeat(auto-fill, minmax(min(26rem, 100%), 1fr));
  gap: 1.25rem;
  padding: 0;
}

.shelf > li { align-content: start }
.with-cover { --cover-width: 5.75rem }
h2 a { color: inherit; text-decoration: none }
h2 a:hover { text-decoration: underline }
.outlook { font-weight: 500 }
.companion { min-height: 2.9rem; padding-top: 0.9rem; border-top: 1px solid var(--border) }
.companion a { margin-inline-end: auto }
