@import "stet/look";

@palette { color: #17646b; gray: warm }

:root {
  --font-serif: Charter, "Iowan Old Style", Georgia, "Liberation Serif", serif;
  --font-sans: -apple-system, "Segoe UI", Roboto, "Liberation Sans", sans-serif;
  --desk: light-dark(#f5f2eb, #171614);

  /* Each kind of mark has a highlighter's wash, and an ink that can be read on it. */
  --question-wash: light-dark(#ffe9a3, #54430d);
  --question-ink: light-dark(#855400, #f7cf62);
  --promise-wash: light-dark(#e6dbff, #41336e);
  --promise-ink: light-dark(#5b3bb0, #cbb8ff);
  --answer-wash: light-dark(#d3f0dc, #1b432c);
  --answer-ink: light-dark(#19663a, #8bdca9);
  --reminder-wash: light-dark(#ffdcd6, #5a2a25);
  --reminder-ink: light-dark(#a3301f, #ffb0a3);
}

.question { --wash: var(--question-wash); --ink: var(--question-ink) }
.promise { --wash: var(--promise-wash); --ink: var(--promise-ink) }
.answer { --wash: var(--answer-wash); --ink: var(--answer-ink) }
.reminder { --wash: var(--reminder-wash); --ink: var(--reminder-ink) }

html, body { background: var(--desk) }
h1, h2, h3, p, blockquote { margin: 0 }

.tag {
  padding: 0.1rem 0.35rem;
  border: 1px solid var(--ink);
  border-radius: 0.3rem;
  background: var(--ink);
  color: var(--card);
  font: 700 0.7rem / 1.2 var(--font-sans);
  white-space: nowrap;
}

.tag.partial { border-style: dashed; background: none; color: var(--ink) }
