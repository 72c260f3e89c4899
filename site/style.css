@import "stet/look";
@import "./scene.css";

@palette { color: #b0452b; gray: warm }

:root {
  --font-heading: "Iowan Old Style", "Palatino Linotype", Palatino, Georgia, "Liberation Serif", serif;
  --paper: light-dark(#f8f2e6, #211b17);
}

body { display: grid; grid-template-columns: minmax(0, 1fr); align-content: safe center; min-height: 100dvh; background: var(--paper); }

/* The scene is as large as the window allows, with the notes beside it, which may be taller. */
.page {
  --scene-width: calc((100dvh - 9rem) * 32 / 19);
  display: grid;
  grid-template:
    "main title" auto
    "main notes" 1fr / minmax(0, max(var(--scene-width), 47rem)) 21rem;
  justify-content: center;
  min-height: min(100dvh, 44rem);
  gap: 1.25rem 1.5rem;
  padding: 1rem 1.25rem;
}

hgroup { grid-area: title; margin: 0; }
main { grid-area: main; display: grid; grid-template-columns: minmax(0, 1fr); gap: 0.75rem; align-content: start; }

h1 { font-size: 1.7rem; line-height: 1.1; }

.toolbar { display: flex; flex-wrap: wrap; gap: 0.5rem; align-items: center; }

.tools button { padding-inline: 0.4rem; }
.actions { display: flex; flex-wrap: wrap; gap: 0.25rem; margin-inline-start: auto; }

.hint { min-height: 1lh; color: var(--muted-foreground); }
.hint b { color: var(--foreground); }

.frame {
  position: relative;
  overflow: hidden;
  border-radius: 0.9rem;
  box-shadow: 0 1px 2px #3a241533, 0 10px 30px -12px #3a241566;
}

.frame:has(:focus-visible) { outline: 2px solid var(--primary); outline-offset: 2px; }

/* Someone who reaches the scene by keyboard is told how to draw with it. */
.keys { display: none; }
.frame:has(:focus-visible) + .hint .keys { display: inline; }

/* The notes scroll inside the page's height, so that a new row never moves the scene under the pen. */
aside {
  grid-area: notes;
  display: flex;
  flex-direction: column;
  gap: 1.25rem;
  margin-inline: -0.6rem;
  padding-inline: 0.6rem;
  contain: size;
  overflow: hidden auto;
}

aside section { display: grid; grid-template-columns: minmax(0, 1fr); gap: 0.6rem; }
aside section > * { margin-block: 0; }
h2 { font-size: 1.1rem; }

.parties { display: grid; grid-template-columns: repeat(3, 1fr); }
.parties button { flex-direction: column; gap: 0; height: auto; padding: 0.3rem 0; line-height: 1.25; }
.parties small { font-weight: normal; }
.progress { min-height: 2lh; color: var(--muted-foreground); }

/* In a short window the table gives way, so that the total under it stays in view. */
aside .loads { display: flex; flex-direction: column; min-height: 0; }
.ledger { min-height: 4.5rem; max-height: 17rem; font-size: 0.875rem; }
.ledger :is(th, td) { white-space: nowrap; padding-inline: 0.25rem; }
.ledger tr { --row-background: var(--paper); }
.ledger td { height: 2rem; padding-block: 0.25rem; }
.footnote { font-size: 0.85rem; color: var(--muted-foreground); }

@media (width < 72rem) {
  body { align-content: start; }

  .page {
    grid-template: "title" "main" "notes" / minmax(0, max(var(--scene-width), 36rem));
    min-height: 0;
    gap: 1rem;
    padding: 1rem 0.75rem;
  }

  aside {
    display: grid;
    grid-template-columns: repeat(auto-fit, minmax(min(21rem, 100%), 23rem));
    align-items: start;
    gap: 1rem 2rem;
    contain: none;
  }

  .hint { min-height: 2lh; }
}

@media (width < 34rem) {
  .tools { display: grid; grid-template-columns: repeat(7, 1fr); width: 100%; }
  .tools button { flex-direction: column; gap: 0.1rem; height: auto; padding: 0.35rem 0; font-size: 0.75rem; }
  .actions { width: 100%; }
  .actions > :nth-child(2) { margin-inline-end: auto; }
  .scene .caption { --half-a-letter: 0.245px; font-size: 28px; stroke-width: 8px; }
}

/* A touch screen has larger buttons, which have to close up to stay in one row. */
@media (width < 26rem) {
  .actions button:not(.icon, [role="menuitem"]) { gap: 0.25rem; padding-inline: 0.375rem; font-size: 0.875rem; }
}

/* The table's columns share out what room there is, so that none has to be scrolled to. */
@media (width < 24rem) {
  .ledger table { min-width: 0; table-layout: auto; }
  .ledger :is(th, td) { width: auto; font-size: 0.8125rem; }
}

@media (width < 22rem) {
  .actions { gap: 0.125rem; }
  .actions > :last-child svg { display: none; }
}
