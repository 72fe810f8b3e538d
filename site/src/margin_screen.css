h1 a { font-style: italic; text-decoration: none }
.margin { display: grid; grid-template-columns: minmax(0, 1fr); align-items: start; gap: 2rem; margin-top: 2rem }

@media (min-width: 56rem) {
  .margin { grid-template-columns: 23rem minmax(0, 1fr) }
  aside { position: sticky; top: 5rem }
}
