@import "stet/look";

@palette { color: #1d4470; gray: warm }

:root {
  --font-heading: "Iowan Old Style", Charter, Georgia, "Liberation Serif", serif;
  --font-typed: ui-monospace, "SF Mono", Consolas, "Liberation Mono", monospace;
  --radius: 6px;
  --desk: light-dark(#f4f1ea, #17181b);
  --sheet: light-dark(#fff, #212328);
  --amend: light-dark(#b3362b, #ff9287);
  --correct: light-dark(#955800, #f2b95c);
  --keep: light-dark(#2b639b, #8fc0f2);
  --enter: light-dark(#666158, #b3aea4);
  --ready: light-dark(#1e7148, #74d3a1);
}

html, body { background: var(--desk) }
main { max-width: 78rem; margin-inline: auto; padding: 1.5rem clamp(0.75rem, 3vw, 2rem) 4rem }
p { margin: 0 }
hgroup p { margin-top: 0.2rem }
tr { --row-background: var(--sheet) }
thead th { background: var(--sheet) }
h2 { font-family: var(--font-heading); font-size: 1.3rem }
button:not([class], [role], [aria-pressed], th *, [role=alert] *, [role=status] *) {
  border: 1px solid var(--input);
  background: var(--sheet);
}

.masthead {
  display: flex;
  justify-content: space-between;
  padding: 0.8rem max(clamp(0.75rem, 3vw, 2rem), 50vw - 37rem);
  background: #14283f;
  color: #c3cfdd;
}
.masthead svg { margin-inline-end: 0.5rem }
.masthead a { color: #fff; font: 600 1.1rem var(--font-heading); text-decoration: none }

.heading {
  display: flex;
  flex-wrap: wrap;
  align-items: start;
  justify-content: space-between;
  gap: 1rem;
  margin-bottom: 0.75rem;
}
.heading hgroup { flex: 1 }
.heading h1 { font-size: 1.9rem; overflow-wrap: anywhere }
.heading p { min-height: 1lh }

.steps { margin-bottom: 1.25rem; counter-reset: step }
.steps [role=tab]::before {
  content: counter(step) / "";
  counter-increment: step;
  width: 1.4rem;
  border: 1px solid;
  border-radius: 50%;
  font-size: 0.75rem;
  line-height: calc(1.4rem - 2px);
}
.steps [aria-selected=true]::before {
  background: var(--primary);
  border-color: transparent;
  color: var(--primary-foreground);
}

@media (max-width: 36rem) {
  .steps { justify-content: space-between; gap: 0.4rem }
  .steps [role=tab] { gap: 0.2rem; font-size: 0.8rem }
  .steps [role=tab]::before { display: none }
}

.sheets { flex-wrap: wrap; gap: 0.4rem; border: 0; box-shadow: none }
.sheets [role=tab] {
  padding: 0 0.75rem;
  min-height: 2rem;
  border: 1px solid var(--border);
  border-radius: 1rem;
  background: var(--sheet);
  box-shadow: none;
}
.sheets [aria-selected=true] {
  border-color: var(--primary);
  box-shadow: inset 0 0 0 1px var(--primary);
}

.panel {
  min-width: 0;
  padding: clamp(0.9rem, 2vw, 1.4rem);
  border: 1px solid var(--border);
  border-radius: 8px;
  background: var(--sheet);
}

.with-side {
  display: grid;
  grid-template-columns: minmax(0, 1fr);
  align-items: start;
  gap: 1.25rem;
}
@media screen and (min-width: 60rem) {
  .with-side { grid-template-columns: minmax(0, 1fr) 23rem }
}

.verdict { display: flex; flex-wrap: wrap; align-items: center; gap: 1rem 1.75rem }
.verdict .stamp + p { flex: 1 1 16rem; font-size: 1.05rem }

/* Forms. What's copied from a document is set like a telex, so that 0 and O can be told apart. */
.fields {
  display: grid;
  grid-template-columns: repeat(auto-fill, minmax(min(19rem, 100%), 1fr));
  gap: 1rem 1.25rem;
}
.fields.compact { grid-template-columns: repeat(auto-fit, minmax(9rem, 1fr)) }
.entries { min-width: 0; margin: 0; padding: 0; border: 0 }
.entries:disabled .field :is(input, textarea) {
  background: var(--desk);
  color: var(--foreground);
  opacity: 1;
}
.pair { display: grid; grid-template-columns: 1fr 1fr; gap: 0.75rem }
.options { display: flex; flex-wrap: wrap; gap: 0.6rem 1.5rem }
label:has([type=checkbox]) { overflow-wrap: anywhere }
.field { display: grid; align-content: start; gap: 0.25rem; min-width: 0 }
.field :is(input, textarea) { width: 100%; min-width: 0; font-family: var(--font-typed) }
.field textarea { min-height: 2rem; padding-block: 5px; line-height: 20px; resize: none }
.field small { margin: 0 }
.field .comparison { grid-template-columns: 1fr; gap: 0 }
.telex {
  padding: 0.75rem;
  border-radius: var(--radius);
  background: var(--desk);
  font: 0.85rem/1.5 var(--font-typed);
  overflow-wrap: anywhere;
  white-space: pre-wrap;
}
.telex.message { min-height: 14rem; max-height: 50dvh }
.entry {
  display: grid;
  gap: 0.75rem;
  min-width: 0;
  padding: 0.5rem 1rem 1rem;
  border: 1px solid var(--border);
  border-radius: var(--radius);
}
.entry legend {
  margin: 0;
  padding-inline: 0.4rem;
  color: var(--muted-foreground);
  font-size: 0.75rem;
  letter-spacing: 0.05em;
  text-transform: uppercase;
}
.removable { display: grid; grid-template-columns: 1fr auto; align-items: end; gap: 0.5rem }
.requirement {
  display: grid;
  grid-template-columns: repeat(auto-fit, minmax(min(16rem, 100%), 1fr));
  align-items: center;
  gap: 0.5rem 1.25rem;
  padding-bottom: 0.9rem;
  border-bottom: 1px solid var(--border);
}

/* Each remedy has one color, wherever it appears. */
.tone-amend { --tone: var(--amend) }
.tone-correct { --tone: var(--correct) }
.tone-keep { --tone: var(--keep) }
.tone-enter { --tone: var(--enter) }
.tone-ready { --tone: var(--ready) }

.tag {
  padding: 0.1rem 0.5rem;
  border-radius: 1rem;
  background: color-mix(in srgb, var(--tone) 13%, transparent);
  color: var(--tone);
  font: 600 0.78rem/1.4 var(--font-sans);
  white-space: nowrap;
}

.stamp {
  width: fit-content;
  padding: 0.4rem 0.8rem;
  border: 4px double;
  border-radius: 6px;
  color: var(--tone);
  font: 700 1rem var(--font-typed);
  letter-spacing: 0.1em;
  text-transform: uppercase;
  rotate: -3deg;
}

.comparison {
  display: grid;
  grid-template-columns: auto 1fr;
  align-items: baseline;
  gap: 0.3rem 1rem;
  padding: 0.6rem 0.8rem;
  border-radius: var(--radius);
  background: var(--desk);
}
.comparison dt { color: var(--muted-foreground); font-size: 0.8rem }
.comparison dd {
  margin: 0;
  font: 0.875rem/1.5 var(--font-typed);
  overflow-wrap: anywhere;
  white-space: break-spaces;
}
.comparison .expected { --tone: var(--ready) }
.comparison mark {
  padding: 0;
  border-radius: 0;
  background: color-mix(in srgb, var(--tone) 22%, transparent);
  box-shadow: 0 2px var(--tone);
  color: inherit;
  font-weight: 700;
}

/* The bars that show time and balances. */
.deadline { display: flex; flex-wrap: wrap; align-items: center; gap: 0 0.75rem }
.deadline strong { font: 700 1.9rem var(--font-heading) }
.gauge, .key { --faint: color-mix(in srgb, var(--keep) 35%, var(--sheet)) }
.gauge { display: grid; gap: 0.4rem }
.gauge p {
  display: flex;
  align-items: end;
  justify-content: space-between;
  gap: 1rem;
  font-size: 0.85rem;
  overflow-wrap: anywhere;
}
.gauge b { white-space: nowrap }
.track { position: relative; height: 0.7rem; background: var(--desk) }
.track i { position: absolute; inset-block: 0 }
.track .bar { background: var(--faint) }
.track .current, .is-binding .bar { background: var(--keep) }
.track .line { inset-block: -3px; width: 2px; margin-left: -1px; background: var(--foreground) }
.is-over .current { background: var(--amend) }
.is-over b { color: var(--amend) }
.key { display: flex; gap: 1rem; color: var(--muted-foreground); font-size: 0.78rem }
.key span::before {
  content: "";
  display: inline-block;
  width: 0.65rem;
  height: 0.65rem;
  margin-inline-end: 0.35rem;
}
.key .key-earlier::before { background: var(--faint) }
.key .key-current::before { background: var(--keep) }
.key .key-line::before { width: 2px; background: var(--foreground) }

@page { margin: 18mm }
@media print {
  .with-side { display: block }
  .screen-only { display: none }
  html, body { background: none }
  main { padding: 0 }
}
