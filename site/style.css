@import "stet/look";

@palette { color: #17646b; gray: warm }

:root {
  --font-serif: Charter, "Iowan Old Style", Georgia, "Liberation Serif", serif;
  --font-sans: -apple-system, "Segoe UI", Roboto, "Liberation Sans", sans-serif;
  --desk: light-dark(#f5f2eb, #171614);

  /* Each kind of mark has a highlighter's wash, and an ink that can be read on it. */
  --question-wash: light-dark(#ffe9a3, #54430d);
  --question-ink: light-dark(#855400, #f7cf62);
  --promise-wash: light-dark(#e6dbff, #41336e);
  --promise-ink: light-dark(#5b3bb0, #cbb8ff);
  --answer-wash: light-dark(#d3f0dc, #1b432c);
  --answer-ink: light-dark(#19663a, #8bdca9);
}

.question { --wash: var(--question-wash); --ink: var(--question-ink) }
.promise { --wash: var(--promise-wash); --ink: var(--promise-ink) }
.answer { --wash: var(--answer-wash); --ink: var(--answer-ink) }

body { background: var(--desk) }
