nav {
  padding: 0.5rem 1rem 0.35rem;
  border-bottom: 1px solid var(--border);
  background: var(--card);
  color: var(--muted-foreground);
  font-size: 0.76rem;
}

.lanes { display: flex; gap: 0.75rem; align-items: start; max-height: 20dvh; overflow: auto }

ul { flex: none; max-width: 8rem; margin: 0; padding: 0; list-style: none }
li { margin: 0; overflow: hidden; line-height: 28px; text-overflow: ellipsis; white-space: nowrap }

.plot {
  position: relative;
  display: grid;
  flex: 1;
  grid-auto-rows: 28px;
  grid-template-columns: repeat(var(--columns), minmax(30px, 1fr));
  place-items: center;
  background: linear-gradient(transparent 14px, var(--border) 0 15px, transparent 0) 0 0 / 100% 28px;
}

svg { position: absolute; inset: 0; width: 100%; height: 100% }
path { fill: none; stroke: var(--success-mark); stroke-width: 2px; vector-effect: non-scaling-stroke }

/* A partial answer sits a little lower, so that a full one between the same messages can't hide it. */
.partly { stroke-dasharray: 3 3; transform: translate(-0.2px, 0.3px) }

.dot {
  position: relative;
  display: grid;
  place-content: center;
  width: 22px;
  height: 22px;
  min-height: 0;
  border: 1px solid var(--input);
  border-radius: 50%;
  background: var(--card);
  font-size: 0.68rem;
}

.dot:hover { box-shadow: 0 0 0 2px var(--ring) }

.has-open, .key-open::before {
  border: 1px solid var(--question-ink);
  background: var(--question-wash);
  color: var(--question-ink);
  font-weight: 700;
}

p { display: flex; gap: 0.9rem; justify-content: end; font-size: 0.7rem }
span { display: flex; gap: 0.3rem; align-items: center }
span::before { content: "" }

.key-open::before { width: 0.65rem; height: 0.65rem; border-radius: 50% }
.key-fully::before { width: 1rem; border-top: 2px solid var(--success-mark) }
.key-partly::before { width: 1rem; border-top: 2px dashed var(--success-mark) }
