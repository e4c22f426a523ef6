.shade { position: absolute; top: 2.8rem; bottom: 0; background: var(--paper); opacity: 0.55; pointer-events: none; }
.shade.first { left: 0; }
.shade.last { right: 0; }

.cursor { position: absolute; top: 0; bottom: 0; z-index: 3; width: 14px; margin-left: -7px; outline: none; cursor: ew-resize; }
.cursor::before { content: ""; position: absolute; inset: 0 6px; background: var(--foreground); opacity: 0.75; }
.parked { height: 1.4rem; opacity: 0.7; }

b {
  position: absolute;
  padding: 0.1rem 0.5rem;
  background: var(--foreground);
  color: var(--panel);
  font-size: 0.75rem;
  white-space: nowrap;
}

.first b { left: 6px; border-radius: 0 1rem 1rem 0; }
.last b { right: 6px; border-radius: 1rem 0 0 1rem; }
.cursor:focus-visible b { outline: 2px solid var(--sea); outline-offset: 2px; }
