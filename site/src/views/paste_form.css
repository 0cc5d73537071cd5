form, label, textarea { max-width: none }
textarea { height: min(19rem, 42dvh); font: 0.82rem / 1.55 ui-monospace, monospace; field-sizing: fixed }
footer { justify-content: end }

.missing {
  display: grid;
  grid-template-columns: repeat(2, minmax(0, 1fr));
  gap: 0.6rem;
  padding: 0.8rem;
  border-radius: 0.5rem;
  background: var(--warning-soft);
}

.missing p { grid-column: 1 / -1 }
