.rise { display: flex; flex-wrap: wrap; align-items: center; justify-content: space-between; gap: 0.5rem 1.5rem; padding-block: 0.6rem; }
dl { display: flex; gap: 1.75rem; margin: 0; }
dt { color: var(--muted-foreground); font-size: 0.78rem; }
dd { margin: 0; color: var(--tone, inherit); font-size: 1.5rem; font-weight: 600; line-height: 1.2; font-variant-numeric: tabular-nums; }
.after:not(.corrected) { color: var(--muted-foreground); }
