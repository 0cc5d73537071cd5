.piece {
  padding: 0.08em 0;
  border-radius: 0.2em;
  background: var(--wash, transparent);
  box-decoration-break: clone;
  cursor: pointer;
  user-select: text;
  transition: background-color 0.15s, box-shadow 0.3s;
}

.piece:hover { background: var(--wash, var(--secondary)) }

.cue { text-decoration: underline dotted var(--warning-mark) 2px; text-underline-offset: 0.25em }

.copy {
  background: color-mix(in srgb, var(--wash, transparent) 45%, transparent);
  color: var(--muted-foreground);
}

.piece.selected, .piece.spotlight {
  outline: none;
  background: var(--wash, var(--selected));
  box-shadow: 0 0 0 2px var(--ring);
}

.tag { margin-left: 0.3rem; vertical-align: 0.12em; user-select: none }
