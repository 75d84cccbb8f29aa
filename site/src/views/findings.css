.findings { border-top: 3px solid var(--tone); outline: none }
h2 { display: flex; align-items: center; gap: 0.6rem; color: var(--tone) }
article { display: grid; gap: 0.5rem; padding-top: 1rem }
article + article { margin-top: 1rem; border-top: 1px solid var(--border) }
header { display: flex; flex-wrap: wrap; align-items: baseline; gap: 0.1rem 0.75rem }
header small { margin-inline-start: auto }
h3 { font: 600 1rem var(--font-sans) }
.segmented { flex-wrap: wrap; justify-self: start }
