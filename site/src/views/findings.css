label { display: flex; align-items: center; gap: 0.5rem; font-weight: normal }
select { width: auto }
small { display: block; line-height: 1.1; color: var(--muted-foreground) }

/* A long name or reading wraps, so that it can't push the peaks out of sight. */
.findings :global(.section-name), .peak {
  display: block;
  max-width: 9.5rem;
  white-space: normal;
  overflow-wrap: break-word;
}
.peak small { white-space: nowrap }
