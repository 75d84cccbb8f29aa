aside {
  --gap: 0.7rem;
  position: sticky;
  top: 1rem;
  max-height: calc(100dvh - 2rem);
  overflow-y: auto;
}
h2 { padding-top: 0.8rem; border-top: 1px solid var(--border); font-size: 1.1rem }
.note {
  display: grid;
  gap: 0.1rem;
  padding-inline-start: 0.7rem;
  border-inline-start: 3px solid var(--tone);
}
.note strong { color: var(--tone) }
.primary { width: fit-content; margin-inline-start: auto }
