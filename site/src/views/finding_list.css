header { display: flex; align-items: baseline; justify-content: space-between; margin-bottom: 0.4rem; }
.tally { font-size: 0.8rem; }
ol { max-height: 32rem; margin: 0 -0.6rem; padding: 2px; overflow-y: auto; list-style: none; }
li { margin: 0; }
.decide { --gap: 0.4rem; margin-top: 0.6rem; padding-top: 0.7rem; border-top: 1px solid var(--edge); }

.plain {
  display: grid;
  grid-template-columns: auto minmax(0, 1fr);
  align-items: center;
  gap: 0 0.65rem;
  width: 100%;
  padding: 0.35rem 0.5rem;
  border-radius: 8px;
  line-height: 1.35;
  text-align: start;
  overflow-wrap: anywhere;
}

.plain:hover { background: color-mix(in srgb, var(--tone) 6%, transparent); }
.plain[aria-current="true"] { background: color-mix(in srgb, var(--tone) 13%, transparent); }
.dismissed b { color: var(--muted-foreground); font-weight: 400; }
.dismissed :global(svg) { opacity: 0.45; }
small { color: var(--muted-foreground); }

.plain :global(svg) {
  grid-row: span 2;
  box-sizing: content-box;
  padding: 0.3rem;
  border-radius: 50%;
  background: var(--tone);
  color: var(--panel);
}
