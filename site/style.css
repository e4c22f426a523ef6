@import "stet/look";

@palette { color: #0f6486; gray: cool }

:root {
  --radius: 8px;
  --font-size: 14px;
  --serif: "Iowan Old Style", "Palatino Linotype", Georgia, serif;
  --paper: light-dark(#f3f0e8, #0c151c);
  --panel: light-dark(#fffefb, #13202a);
  --edge: light-dark(#ded9cc, #263845);
  --sea: light-dark(#16698c, #69b8dc);
  --blamed: light-dark(#c2410c, #ff9466);
  --unresolved: light-dark(#7652b5, #bda2f0);
  --warned: light-dark(#8a6400, #e6c15a);
  --corrected: light-dark(#0b7a5c, #52d1a8);
  --ghost: light-dark(#b9b2a3, #566672);
}

body { background: var(--paper); }

.masthead {
  display: flex;
  flex-wrap: wrap;
  align-items: center;
  gap: 0.5rem 1.25rem;
  padding: 0.65rem 1.25rem;
  background: #0e2d3f;
  color: #f3f0e8;
}

.masthead h1 {
  display: flex;
  align-items: center;
  gap: 0.55rem;
  font: 600 1.3rem var(--serif);
}

.masthead .source { flex: 1 1 16rem; color: #b5ccd9; }
.masthead .row > button { border-color: #3d6378; background: transparent; }
.masthead h1 svg { color: #ff9466; }

main {
  display: grid;
  grid-template-columns: 18.5rem minmax(0, 1fr) 21.5rem;
  grid-template-areas: "left middle right";
  align-items: start;
  gap: 0.85rem;
  padding: 0.85rem;
}

.left, .middle { display: grid; grid-template-columns: minmax(0, 1fr); gap: 0.85rem; }
.left { grid-area: left; }
.middle { grid-area: middle; }

.panel {
  padding: 0.9rem 1rem;
  border: 1px solid var(--edge);
  border-radius: 10px;
  background: var(--panel);
}

h1, h2, h3, p { margin: 0; }
.input { padding-inline-end: 0.6rem; }
h2 { font: 600 1.1rem var(--serif); }
h3 { color: var(--muted-foreground); font-size: 0.8rem; font-weight: 600; }

.blamed { --tone: var(--blamed); }
.unresolved { --tone: var(--unresolved); }
.warned { --tone: var(--warned); }
.corrected { --tone: var(--corrected); }
.set-aside { --tone: var(--sea); }
.dismissed { --tone: var(--muted-foreground); }

@media (max-width: 1199px) {
  main { grid-template-columns: repeat(2, minmax(0, 1fr)); grid-template-areas: "middle middle" "left right"; }
}

@media (max-width: 700px) {
  main { grid-template-columns: minmax(0, 1fr); grid-template-areas: "left" "right" "middle"; padding: 0.5rem; }
}
