.toolbar { display: flex; flex-wrap: wrap; align-items: center; gap: 0.25rem; margin-bottom: 0.6rem; }
.hint { flex: 1; padding-inline: 0.5rem; text-align: end; }

@media (max-width: 700px) {
  .hint { flex-basis: 100%; order: 1; padding: 0; text-align: start; }
}

.timeline {
  position: relative;
  padding-top: 1.5rem;
  container-type: inline-size;
  cursor: grab;
  touch-action: pan-y;
  user-select: none;
}

.axis { height: 1.3rem; }

/* Each year's label hangs on a line that runs down behind all of the charts. */
.axis span {
  position: absolute;
  top: 1.6rem;
  bottom: 0;
  padding-left: 3px;
  border-left: 1px solid color-mix(in srgb, var(--edge) 60%, transparent);
  color: var(--muted-foreground);
  font-size: min(0.72rem, 2.9cqw);
}
