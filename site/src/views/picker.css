.picker {
  display: grid;
  grid-template-columns: minmax(0, 1fr);
  grid-auto-rows: max-content;
  gap: 0.6rem;
  width: min(32rem, 100vw - 2rem);
  max-height: var(--available-height);
  padding: 0.85rem;
  overflow-y: auto;
  border: 1px solid var(--border);
  border-radius: 0.7rem;
  background: var(--popover);
  box-shadow: 0 14px 40px -8px #0005;
  outline: none;
}

blockquote, .words {
  display: -webkit-box;
  overflow: hidden;
  -webkit-box-orient: vertical;
  -webkit-line-clamp: 2;
}

blockquote { padding: 0; border: 0; color: inherit; font: italic 1rem / 1.35 var(--font-serif) }
h3, p { color: var(--muted-foreground); font-size: 0.8rem }
ul { max-height: 13rem; margin: 0; padding: 0; overflow-y: auto }
li { display: flex; gap: 0.4rem; align-items: center; padding: 0.35rem 0.15rem }
li + li { border-top: 1px solid var(--border) }

.words { flex: 1; font-size: 0.82rem; line-height: 1.3 }
.show-settled { justify-self: start; font-size: 0.8rem }
.kinds { display: grid; grid-auto-columns: 1fr; grid-auto-flow: column; gap: 0.5rem }

.kinds :is(.question, .promise), li button:hover { background: var(--wash); color: var(--ink) }
.kinds :is(.question, .promise):hover,
li button[aria-pressed="true"] { background: var(--ink); color: var(--card) }

/* On a phone, an item's words get a line to themselves, above its buttons. */
@media (max-width: 30rem) {
  li { flex-wrap: wrap; justify-content: end }
  .words { flex-basis: 80% }
}
