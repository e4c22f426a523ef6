.load { width: min(44rem, 100vw - 2rem); max-width: none; }
.formats { display: grid; gap: 0.6rem 1rem; font-size: 0.88rem; }
.formats p { color: var(--muted-foreground); }
pre { margin: 0; padding-inline: 0.5rem; font-size: 0.68rem; }

@media (min-width: 701px) {
  .formats { grid-template-columns: 1fr auto; }
  pre { padding-inline: 1rem; font-size: 0.78rem; }
}
