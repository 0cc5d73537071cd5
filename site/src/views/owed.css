.owed, section, ul, .item { display: grid; grid-template-columns: minmax(0, 1fr) }
.owed { gap: 1.3rem; outline: none; overflow-wrap: anywhere }
section, ul { gap: 0.55rem; margin: 0; padding: 0 }

dl { display: flex; justify-content: space-between; gap: 1rem; margin: 0 0.25rem }
dt, small { color: var(--muted-foreground); font-size: 0.78rem; font-weight: 400 }
dd { margin: 0; font: 600 1.7rem / 1.2 var(--font-serif) }

.cues {
  display: grid;
  grid-template-columns: 1fr auto;
  gap: 0.75rem;
  align-items: center;
  padding: 0.6rem 0.8rem;
  border-radius: 0.6rem;
  background: var(--selected);
  font-size: 0.82rem;
}

h2 { display: flex; gap: 0.5rem; align-items: center; font-size: 0.92rem }
h2 i { color: var(--muted-foreground); font-style: normal; font-weight: 400 }

.item {
  gap: 0.35rem;
  padding: 0.5rem 0.8rem 0.75rem;
  border: 1px solid var(--border);
  border-radius: 0.6rem;
  background: var(--card);
}

header { display: flex; align-items: center; margin-right: -0.4rem }
.wait { flex: 1; margin-left: 0.5rem; color: var(--ink); font-size: 0.82rem }
.settled .wait { color: var(--answer-ink) }
.badge { justify-self: start }
.remark { font-size: 0.85rem; font-style: italic }
.icon { color: var(--muted-foreground) }

.plain { display: grid; gap: 0.1rem; justify-content: start; text-align: start }
.words { font: 1.05rem / 1.35 var(--font-serif) }
.words:hover { text-decoration: underline }

.answer, .reminder {
  display: grid;
  grid-template-columns: minmax(0, 1fr) auto;
  margin: 0.2rem -0.4rem 0 0;
  padding-left: 0.6rem;
  border-left: 2px solid var(--ink);
}

.answer.partial { border-left-style: dashed }
.reminder { border-left-style: dotted }
:is(.answer, .reminder) small { color: var(--ink) }
:is(.answer, .reminder) .words { font-size: 0.95rem }

.waiting { grid-auto-flow: column; gap: 0.4rem; align-items: center; font-size: 0.85rem }
.waiting:hover { text-decoration: underline }
.waiting.over { color: var(--answer-ink) }
.ready { border-color: var(--answer-ink); box-shadow: inset 3px 0 var(--answer-ink) }
