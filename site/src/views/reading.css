.column { display: grid; grid-template: auto minmax(0, 1fr) / minmax(0, 1fr); height: 100% }
.reading { position: relative; overflow-y: auto; padding: 1rem 1rem 30vh }

.hint { margin: -0.3rem 0 0.7rem; color: var(--muted-foreground); font-size: 0.82rem; text-align: center }

article {
  display: grid;
  grid-template-columns: minmax(0, 1fr);
  gap: 0.55rem;
  max-width: 48rem;
  margin: 0 auto 0.85rem;
  padding: 1rem 1.25rem;
  border: 1px solid var(--border);
  border-radius: 0.7rem;
  background: var(--card);
  scroll-margin-top: 0.8rem;
}

header { display: flex; flex-wrap: wrap; gap: 0.2rem 0.6rem; align-items: center }
h2 { flex: 1 1 11rem; font-size: 0.92rem; overflow-wrap: anywhere }
h2 span { font-weight: 400 }
small { color: var(--muted-foreground) }

/* A paragraph has a bar for each time that it has been quoted. */
p {
  --bars: calc(var(--depth) * 12px);
  padding-left: var(--bars);
  background: repeating-linear-gradient(90deg, var(--accent) 0 3px, transparent 3px 12px)
    0 0 / var(--bars) 100% no-repeat;
  font: 1.1rem / 1.55 var(--font-serif);
  overflow-wrap: anywhere;
}

.heading { color: var(--muted-foreground); font: 0.8rem / 1.5 var(--font-sans) }
.heading + .heading { margin-top: -0.55rem }

.fold {
  display: flex;
  flex-wrap: wrap;
  gap: 0.3rem;
  align-items: center;
  justify-self: start;
  padding: 0.2rem 0.7rem 0.2rem 0.4rem;
  border-radius: 1rem;
  background: var(--secondary);
  color: var(--muted-foreground);
  font-size: 0.8rem;
}

.fold:hover { background: var(--accent); color: var(--foreground) }
