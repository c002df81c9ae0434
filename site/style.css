@import "stet/look";

@palette { color: #2f6b46; gray: warm }

:root {
  --font-heading: "Iowan Old Style", "Palatino Linotype", Palatino, Georgia, "Liberation Serif", serif;
  --paper: light-dark(#f6f2e7, #1c1d18);
  --branch: light-dark(#8aa387, #5d7a5f);
  --hidden-fill: light-dark(#ebe6f4, #2b2638);
  --hidden-edge: light-dark(#7f6aa8, #a893d4);
}

h1, h2 { font-family: var(--font-heading); overflow-wrap: anywhere }
.brand { font-family: var(--font-heading); font-size: 1.25rem }
.second-name { display: block; color: var(--muted-foreground); white-space: normal; overflow-wrap: anywhere }
.inferred { font-style: italic; color: var(--primary-text) }

/* A screen that fills the window with a tree, and has a panel beside it. */
.desk { display: flex; flex-direction: column; gap: 0.75rem; min-width: 0; padding: 1rem }
.desk > header { display: flex; flex-wrap: wrap; align-items: center; gap: 0.5rem }
.desk > header hgroup { flex: 1 1 18rem }
.desk > [role=tablist] { flex: none }
.desk [role=tabpanel] { margin: 0; padding: 0 }
.finder { flex: 1 1 8rem; max-width: 15rem }
.finder input { width: 100% }
.desk-top { display: flex; flex-direction: column; gap: 1rem }
.desk article h2 { font-size: 1.25rem }

.sheet {
  display: grid;
  grid-template: minmax(0, 1fr) auto / minmax(0, 1fr);
  gap: 0.5rem;
  height: 100%;
}

@media screen and (min-width: 901px) {
  .desk { height: calc(100dvh - var(--look-bars)); min-height: 34rem; padding-inline: 1.5rem }
  .shell:has(.desk) > header { padding-inline: 1.5rem }

  .desk-top {
    display: grid;
    flex: 1;
    min-height: 0;
    grid-template: minmax(0, 1fr) / minmax(0, 1fr) 23rem;
  }

  .desk-top > * { overflow-y: auto }
}

/* On a phone, the selected person's panel stays in view, above any bar of links. */
@media screen and (max-width: 900px) {
  .panel.selected {
    position: sticky;
    bottom: 0.5rem;
    z-index: 1;
    max-height: 36dvh;
    overflow-y: auto;
    box-shadow: 0 -4px 24px rgb(0 0 0 / 0.18);
  }

  .shell:has(> header nav) .panel.selected { bottom: 4rem }
  .finder { max-width: none }
}

.panel { display: flex; flex-direction: column; gap: 1rem; overflow-wrap: anywhere }
.panel > header { display: flex; align-items: start; justify-content: space-between; gap: 0.5rem }
.panel > :not(dialog) { margin-block: 0 }
.panel h2 { font-size: 1.375rem }
.panel section { display: grid; gap: 0.25rem }

.panel h3, .facts dt {
  font: 600 0.75rem var(--font-sans);
  letter-spacing: 0.04em;
  text-transform: uppercase;
  color: var(--muted-foreground);
}

.relatives { display: grid; gap: 0.5rem; margin: 0; padding: 0; list-style: none }

.relatives li {
  display: flex;
  align-items: start;
  justify-content: space-between;
  gap: 0.5rem;
  margin: 0;
}

.relatives .link { text-align: start; white-space: normal }
.relatives small { display: block; color: var(--muted-foreground) }
.notes { white-space: pre-line }

.facts { display: grid; grid-template-columns: 1fr 1fr; gap: 1rem; margin: 0 }
.facts dd { margin: 0; font-family: var(--font-heading); font-size: 1.25rem }
.facts dd + dd { font: 0.8125rem / 1.4 var(--font-sans); color: var(--muted-foreground) }

dialog:has(.fields) { width: 38rem }
.fields { display: flex; flex-wrap: wrap; gap: 0.375rem 0.75rem }
.fields > div { flex: 1 1 9rem }
.fields > small { flex-basis: 100% }

dialog:has(.import-file) { width: 48rem }
.facts.findings { grid-template-columns: repeat(auto-fit, minmax(7.5rem, 1fr)) }
.import-file, .skipped { overflow-wrap: anywhere }
td.wraps { min-width: 10rem; white-space: normal; overflow-wrap: anywhere }

.dispute { border-inline-start: 4px solid var(--destructive); --gap: 0.5rem }
.badge.withheld { background: var(--hidden-fill); color: light-dark(#554180, #cdbff0) }

.swatch {
  display: inline-block;
  width: 1.25rem;
  height: 0.8rem;
  margin-inline-end: 0.4rem;
  border-radius: 3px;
  vertical-align: -1px;
}

.swatch.disputed { border: 2px solid var(--destructive) }
.swatch.withheld { border: 1.5px dashed var(--hidden-edge); background: var(--hidden-fill) }

.sign-in { width: 100%; max-width: 24rem; margin-inline: auto }
.signed-out { visibility: hidden }
.sign-in-again { width: 26rem; border: 0; background: none; box-shadow: none }
.sign-in-again[open] { display: grid; gap: 1rem }
.sign-in-again > .row { order: -1 }
.sign-in-again::backdrop { background: var(--background) }
