.tone-fault { --tone: var(--fault) }
.tone-caution { --tone: light-dark(#a86400, #f2bd42) }
.tone-fine { --tone: light-dark(#0a7a5d, #3fd0a6) }
.tone-neutral { --tone: var(--faint) }

.scores[role=tablist] {
  display: grid;
  /* Coasting's score is the longest. */
  grid-template-columns: repeat(3, 1fr) 1.35fr repeat(2, 1fr);
  gap: 0.75rem;
  margin: 0 0 0.75rem;
  border: 0;
  box-shadow: none;
  overflow-x: auto;
}

.scores [role=tab] {
  display: flex;
  flex-direction: column;
  align-items: start;
  justify-content: start;
  gap: 0;
  height: auto;
  margin: 0;
  padding: 0.5rem 0.9rem 0.55rem;
  border: 1px solid var(--rule);
  border-radius: 0.75rem;
  text-align: start;
  white-space: normal;
}

.scores [role=tab]:hover { background: var(--sheet) }
.scores [role=tab][aria-selected=true] { border-color: var(--ink); background: var(--sheet); box-shadow: inset 0 0 0 1px var(--ink) }
.scores .topic { color: var(--ink); font-size: 0.8rem; font-weight: 600 }
.scores strong { color: var(--tone); font-size: 1.3rem; line-height: 1.25 }
.scores small { color: var(--faint); font-size: 0.8rem; font-weight: 400 }

.gap-warning { display: block; margin: 0 0 0.75rem }
.gap-warning strong { white-space: nowrap }

.note { display: flex; flex-direction: column; align-items: start; gap: 0.6rem; outline: 0 }
.note h2 { margin: 0; font: 700 1.15rem/1.25 "Iowan Old Style", Charter, Georgia, serif }
.note p { margin: 0; font-size: 0.92rem; line-height: 1.45 }
.note > * { max-width: 100% }
.note > header { display: flex; align-items: center; width: 100%; margin: -0.3rem 0 }
.note > header span { flex: 1; color: var(--faint); font-size: 0.8rem }
.note .heading { display: flex; flex-wrap: wrap; align-items: center; gap: 0.3rem 0.6rem }

.figures { display: grid; grid-template-columns: repeat(3, 1fr); gap: 0.5rem; width: 100%; margin: 0; padding-top: 0.6rem; border-top: 1px solid var(--rule) }
.figures dt { margin: 0; color: var(--faint); font-size: 0.75rem; font-weight: 400 }
.figures dd { margin: 0; font-weight: 600 }

.listing { grid-column: 1 / -1; padding-block: 0.3rem; --background: var(--sheet); --card: var(--sheet); --row-background: var(--sheet) }
.listing .count { margin: 0.4rem 0 0; color: var(--faint); font-size: 0.85rem; font-weight: 600 }
.listing .row-link { color: var(--ink); font-weight: 600; text-decoration: none; text-align: start }

.pin-number {
  display: inline-grid;
  place-items: center;
  width: 1.3rem;
  height: 1.3rem;
  border-radius: 50%;
  background: var(--tone);
  color: var(--sheet);
  font-size: 0.72rem;
  font-weight: 700;
}

.pin { cursor: pointer }
.pin line { stroke: var(--tone); opacity: 0.55 }
.pin circle { fill: var(--tone); stroke: var(--sheet); stroke-width: 1.5 }
.pin.chosen circle, .pin:hover circle { stroke: var(--ink); stroke-width: 2 }
.chart .pin text { fill: var(--sheet); font-weight: 700 }

.dimension path { fill: none; stroke: var(--ink); stroke-width: 1.25 }
.chart .dimension text { fill: var(--ink); stroke: var(--sheet); stroke-width: 4; stroke-linejoin: round; paint-order: stroke; font-size: 13px; font-weight: 700 }
.notes-table { max-height: 34rem }

.given-up { fill: var(--coast); opacity: 0.25 }
.ghost-run { fill: none; stroke: var(--coast); stroke-width: 2; stroke-dasharray: 5 3 }

.allowance { display: flex; align-items: center; justify-content: space-between; gap: 0.6rem; width: 100% }
.allowance select { width: auto }

.what-if { display: grid; width: 100% }
.what-if svg { margin: 0 8px; overflow: visible }
.what-if path { fill: var(--coast); opacity: 0.25 }
.what-if circle { fill: var(--coast) }
.what-if text { fill: var(--faint); font-size: 11px }
.what-if input { width: 100% }

.note .tips { display: grid; gap: 0.35rem; margin: auto 0 0; padding: 0.6rem 0 0; border-top: 1px solid var(--rule); color: var(--faint); font-size: 0.8rem; line-height: 1.4; list-style: none }
.tips li { margin: 0 }

/* On a narrow screen, the card comes straight after the chart that it talks about, and the page
   itself scrolls through the table. */
@media (max-width: 62rem) {
  .note { order: -1 }
  .notes-table { max-height: none }
}

@media (max-width: 54rem) {
  .scores[role=tablist] { display: flex; flex-wrap: wrap; gap: 0.4rem }
  .scores [role=tab] { flex: 1 1 6.6rem; padding: 0.4rem 0.6rem }
  .scores strong { font-size: 1.05rem }
  .scores small { font-size: 0.72rem }
}
