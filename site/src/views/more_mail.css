.mail { width: 46rem; max-width: calc(100vw - 2rem) }
p { margin: 0.3rem 0 1rem }
