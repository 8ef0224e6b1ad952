.editor {
  width: min(48rem, 100vw - 1.5rem);
  max-width: none;
  --code-min-height: 14rem;
  --code-max-height: 40vh;
}

.drop { display: block; padding: 0; border: none }
form { display: grid; grid-template-columns: minmax(0, 1fr); gap: 0.85rem; max-width: none }
select { width: auto }
p { margin: 0; overflow-wrap: anywhere }
.problems { display: grid; gap: 0.25rem; color: #ffb4a0; font-size: 0.9rem }
