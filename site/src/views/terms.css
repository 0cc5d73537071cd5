.waits, .settled-field { display: grid; grid-template-columns: minmax(0, 1fr); gap: 0.35rem }
.choice { display: grid; max-width: 22rem; padding: 0.25rem 0; white-space: normal; overflow-wrap: anywhere }
