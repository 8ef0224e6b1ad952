.parts {
  display: grid;
  grid-template-columns: repeat(auto-fit, minmax(min(25rem, 100%), 1fr));
  gap: 1.5rem 2.5rem;
}

h3 { margin: 0; font: 1.25rem var(--font-heading); color: #ffe6c2 }
.whole-climb { margin: 0; font-size: 0.9rem }
small { display: block; line-height: 1.1; color: var(--muted-foreground) }

@media (width >= 1150px) {
  .four { grid-template-columns: repeat(2, minmax(0, 1fr)) }
}
