.diagram {
  position: relative;
  min-height: 0;
  overflow: hidden;
  border: 1px solid var(--border);
  border-radius: var(--radius);
  background: var(--paper);
}

svg { margin: auto }
path { fill: none; stroke: var(--branch); stroke-width: 2; stroke-linecap: round }
path.traced { stroke: var(--primary-text); stroke-width: 3.5 }

.person { cursor: pointer; outline: none }
.person rect { fill: var(--card); stroke: var(--branch); stroke-width: 1.5 }

.person.withheld rect {
  fill: var(--hidden-fill);
  stroke: var(--hidden-edge);
  stroke-dasharray: 6 4;
}

.person.disputed rect, path.disputed { stroke: var(--destructive); stroke-width: 2.5 }
.person:hover rect, .person:focus-visible rect { stroke-width: 3 }
.person[aria-pressed=true] rect { stroke: var(--primary-text); stroke-width: 4 }

text { text-anchor: middle; fill: currentColor }
.name { font: 600 15px var(--font-heading) }
.name.long { font-size: 13px }
.years { font-size: 14px }
.years:not(.inferred) { color: var(--muted-foreground) }

.legend label { margin-inline-start: auto; color: var(--foreground) }

.legend {
  display: flex;
  align-items: center;
  min-height: 1.75rem;
  flex-wrap: wrap;
  gap: 0.25rem 1.25rem;
  font-size: 0.8125rem;
  color: var(--muted-foreground);
}

@media (max-width: 900px) {
  .diagram { height: 55dvh }
}
