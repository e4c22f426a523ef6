.evidence { grid-area: right; outline: none; overflow-wrap: anywhere; }
.case { display: grid; gap: 1rem; }
.case h2 { color: var(--tone, inherit); font-size: 1.5rem; line-height: 1.2; }
.verdict { margin-top: -0.5rem; }
.marks { padding-inline-start: 0.7rem; border-inline-start: 3px solid var(--tone); }
ul { margin: 0; padding: 0; list-style: none; }
h3 { margin-bottom: 0.4rem; }
small { color: var(--muted-foreground); }

.witnesses li {
  display: flex;
  align-items: baseline;
  gap: 0.5rem;
  margin: 0;
  padding: 0.3rem 0;
  border-top: 1px solid var(--edge);
}

.witnesses li::before { content: ""; flex: none; width: 0.55rem; height: 0.55rem; border: 1.5px solid var(--ghost); border-radius: 50%; }
.witnesses .counts::before { border-color: var(--tone); background: var(--tone); }
.witnesses small { margin-left: auto; text-align: end; }
.witnesses li:has(.between) { flex-wrap: wrap; row-gap: 0; }
.witnesses .between { flex-basis: 100%; }
.witnesses b { font-variant-numeric: tabular-nums; white-space: nowrap; }

.row { --gap: 0.5rem; }
.row button { flex: 1 1 auto; height: auto; white-space: normal; }

form {
  display: grid;
  gap: 0.6rem;
  padding: 0.75rem;
  border-radius: 8px;
  background: color-mix(in srgb, var(--sea) 9%, transparent);
}

form label { font-size: 0.82rem; }
form button { width: 100%; }
form small { color: var(--blamed); }

.notes li { margin: 0.5rem 0 0; padding: 0.45rem 0.7rem; border-radius: 8px; border: 1px solid var(--edge); color: var(--muted-foreground); }
.notes .own { background: var(--paper); color: inherit; }

@media (min-width: 1200px) and (min-height: 800px) {
  .evidence { position: sticky; top: 0.85rem; max-height: calc(100vh - 1.7rem); overflow-y: auto; }
}
