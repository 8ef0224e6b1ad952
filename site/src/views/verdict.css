.verdict {
  margin: 0;
  font: 1.15rem / 1.3 var(--font-heading);
  color: #ffe6c2;
  overflow-wrap: anywhere;
}

.notice { margin: 0.5rem 0 0; overflow-wrap: anywhere }
