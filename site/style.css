@import "stet/look";

/* The green of machine enamel, with warm grays for paper and brass for the finishing cut. */
@palette { color: #2c6552; gray: warm }

:root {
  --radius: 8px;
  --font-heading: "Iowan Old Style", "Palatino Linotype", Palatino, Georgia, "Liberation Serif", serif;
  --paper: #f1ede3;
  --enamel: #27493f;
  --rule: #d6cfbd;
  --brass: #d9a833;
  --brass-wash: #fdf3d3;
  --drawing: #f7f5ee;
  --shown: #d4502a;
}

@media screen and (prefers-color-scheme: dark) {
  :root {
    --paper: #121412;
    --enamel: #1b332c;
    --rule: #3a3d38;
    --brass-wash: #332a12;
    --drawing: #222623;
    --shown: #f0764f;
  }
}

html, body { background: var(--paper) }

.masthead {
  display: flex;
  flex-wrap: wrap;
  gap: 0.6rem 1rem;
  align-items: center;
  justify-content: space-between;
  padding: 0.8rem max(1.25rem, 50vw - 44rem);
  border-bottom: 3px solid var(--brass);
  background: var(--enamel);
  color: #f7f3e8;
}
.masthead h1 { font-size: 1.6rem; color: inherit }
.masthead p { margin: 0; font-size: 0.88rem; color: #cddbd3 }
.masthead button { border: 1px solid #ffffff55; background: transparent; color: inherit }
.masthead button:hover:enabled { background: #ffffff1f }
.masthead button:focus-visible { outline-color: var(--brass) }

.workbench {
  display: grid;
  grid-template-columns: 21.5rem minmax(0, 1fr);
  gap: 1rem;
  align-items: start;
  padding: 1rem max(1.25rem, 50vw - 44rem) 2.5rem;
}
.workbench > aside { position: sticky; top: 1rem; max-height: calc(100dvh - 2rem); overflow-y: auto }
.workbench > main { display: grid; grid-template-columns: minmax(0, 1fr); gap: 1rem }

.workbench section.card { min-width: 0; padding: 1rem 1.1rem }
.pair { display: grid; grid-template-columns: repeat(auto-fit, minmax(min(100%, 23rem), 1fr)); gap: 1rem }
.workbench h2 { margin: 0; font-size: 1.2rem }
.lead { margin: 0.15rem 0 0.75rem; font-size: 0.86rem; color: var(--muted-foreground) }

/* A pass has the same color in every drawing. */
.layer-even { fill: #4c8b77 }
.layer-odd { fill: #86b7a5 }
.layer-finish { fill: var(--brass) }
.layer-shown { fill: var(--shown) }

@media screen and (max-width: 56rem) {
  .workbench { grid-template-columns: minmax(0, 1fr); padding-inline: 0.75rem }
  .workbench > aside { position: static; max-height: none }
}

@media screen {
  .paper-only { display: none }
}

/* On paper the page is a job card, with the drawing, the passes and the quote. */
@media print {
  html, body { background: none; font-size: 12px }
  .masthead { padding: 0 0 0.3rem; background: none; color: inherit }
  .masthead p, .screen-only, .workbench > aside { display: none !important }
  .workbench { display: block; padding: 0.75rem 0 0 }
  .workbench > main { gap: 0.6rem }
  .workbench section.card { padding: 0; border: 0; box-shadow: none }
  .workbench section.card:not(.passes) { break-inside: avoid }
}
