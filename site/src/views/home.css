.welcome {
  display: grid;
  grid-template-columns: repeat(auto-fit, minmax(min(24rem, 100%), 1fr));
  align-items: center;
  gap: 2.5rem 4rem;
  padding-block: clamp(1rem, 7vw, 5.5rem);
}
.welcome > div { --gap: 1.5rem }
.welcome h1 { font-size: clamp(2.2rem, 4.5vw, 3.5rem); line-height: 1.05 }
.welcome h1 + p { color: var(--muted-foreground); font-size: 1.15rem }
.row { --gap: 0.5rem }

figure {
  margin: 0;
  padding: clamp(1rem, 3vw, 2.25rem);
  box-shadow: 8px 8px 0 -1px var(--sheet), 8px 8px var(--border), 0 24px 48px #0002;
  rotate: 1deg;
}
figure :global(.stamp) { margin-inline-start: auto }

.promises {
  display: grid;
  grid-template-columns: repeat(auto-fit, minmax(15rem, 1fr));
  gap: 2rem;
  margin-top: 1.5rem;
}
.promises > div { display: block; padding-top: 1rem; border-top: 2px solid var(--primary) }
.promises dt {
  display: flex;
  align-items: center;
  gap: 0.5rem;
  color: var(--foreground);
  font: 600 1.2rem var(--font-heading);
}
.promises dd { margin: 0.4rem 0 0; color: var(--muted-foreground) }
