main {
  display: grid;
  grid-template-columns: minmax(0, 5fr) minmax(0, 6fr);
  gap: 3rem 4rem;
  align-items: start;
  max-width: 72rem;
  margin: 0 auto;
  padding: clamp(1.5rem, 11vh, 7rem) 1.5rem 3rem;
}

header { display: grid; gap: 1.5rem; justify-items: start }
h1 { font: 600 clamp(2rem, 4vw, 3.1rem) / 1.18 var(--font-serif); letter-spacing: -0.02em }
section { grid-column: 1 / -1 }

mark {
  padding: 0 0.15em;
  border-radius: 0.15em;
  background: var(--wash);
  color: inherit;
  box-decoration-break: clone;
}

ol { display: grid; gap: 0.7rem; margin: 0; padding-left: 1.3rem; font-size: 1.05rem }

.name, .private { display: flex; gap: 0.5rem; align-items: center }
.name { color: var(--primary-text); font-size: 1.1rem; font-weight: 700 }
.private { justify-content: center }
.example { border: 1px solid var(--primary-text); background: var(--card); color: var(--primary-text) }
.card { box-shadow: 0 12px 32px -16px #0004 }

@media (width < 56rem) {
  main { grid-template-columns: minmax(0, 1fr); gap: 2rem; padding: 1.5rem 1rem }
}
