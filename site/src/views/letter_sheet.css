.letter {
  padding: clamp(1rem, 5vw, 3.5rem);
  background: #fff;
  box-shadow: 0 1px 2px #0002, 0 10px 30px #0002;
  color: #1b1a17;
  font: 1rem/1.45 var(--font-heading);
}
.letter > :global(* + *) { margin-top: 1.1rem }
p, dd { max-width: none; overflow-wrap: anywhere; white-space: pre-wrap }
header { padding-bottom: 0.8rem; border-bottom: 3px double; text-align: center }
header p { letter-spacing: 0.06em }
h2 { margin-top: 0.3rem; font-size: 1.9rem }
h3 { margin: 0; font: inherit; font-weight: 700; overflow-wrap: anywhere }
.addressing { display: flex; flex-wrap: wrap; justify-content: space-between; gap: 0 2rem }

dl {
  display: grid;
  grid-template-columns: min(10rem, 38%) 1fr;
  align-items: baseline;
  gap: 0.1rem 0.5rem;
}
dt { color: #5b574f; font: inherit }
dd { margin: 0; font: 0.875rem/1.5 var(--font-typed) }
li { margin-block: 0.8rem }
li, footer { break-inside: avoid }
.signature {
  width: fit-content;
  margin-top: 3.5rem;
  padding-top: 0.3rem;
  border-top: 1px solid;
  font-size: 0.85rem;
}

@media print {
  .letter { padding: 0; box-shadow: none; font-size: 11pt }
}
