.note {
  padding: 1.4rem;
  border: 1px solid var(--border);
  border-radius: 0.25rem;
  background: var(--card);
  box-shadow: 0 8px 20px -14px #0006;
  font: 1.02rem / 1.4 var(--font-serif);
  overflow-wrap: anywhere;
}

h2 { font: 700 1.25rem / 1.25 var(--font-serif) }
h3 { margin-top: 1.3rem; padding-bottom: 0.3rem; border-bottom: 1px solid var(--border); font-size: 0.88rem }
ul { margin: 0; padding: 0; list-style: none }
li, .summary { margin-top: 0.6rem }
.summary, .detail { color: var(--muted-foreground) }
.detail { margin: 0.15rem 0 0 1rem; font-size: 0.93rem }
