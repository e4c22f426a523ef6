.toolbar { display: flex; flex-wrap: wrap; align-items: center; gap: 0.25rem; margin-bottom: 0.6rem; }
.timeline { position: relative; user-select: none; container-type: inline-size; }
.axis { height: 1.3rem; }

/* Each year's label hangs on a line that runs down behind all of the charts. */
.axis span {
  position: absolute;
  top: 0;
  bottom: 0;
  padding-left: 3px;
  border-left: 1px solid color-mix(in srgb, var(--edge) 60%, transparent);
  color: var(--muted-foreground);
  font-size: min(0.72rem, 2.9cqw);
}
