.workspace { display: grid; grid-template: auto minmax(0, 1fr) / minmax(0, 1fr); height: 100dvh }

header {
  display: flex;
  gap: 0.25rem;
  align-items: center;
  min-height: 3.25rem;
  padding: 0 1rem;
  border-bottom: 1px solid var(--border);
  background: var(--card);
}

.home {
  display: flex;
  gap: 0.4rem;
  align-items: center;
  padding-right: 0.9rem;
  border-right: 1px solid var(--border);
  color: var(--primary-text);
  font-weight: 700;
  text-decoration: none;
}

h1 {
  flex: 1;
  overflow: hidden;
  margin-left: 0.65rem;
  font-size: 1rem;
  text-overflow: ellipsis;
  white-space: nowrap;
}

.tabbed {
  display: grid;
  grid-template: auto minmax(0, 1fr) / minmax(0, 1fr);
  height: 100%;
  background: var(--sidebar);
}

.parts { margin: 0; padding: 0.25rem 1rem 0 }
.panel { margin: 0; padding: 0 }
.scroller { position: relative; height: 100%; padding: 1rem; overflow-y: auto }
