.chart { display: block; width: 100%; overflow: visible; user-select: none }
.chart text { fill: var(--faint); font-size: 11px; text-anchor: middle; dominant-baseline: central }

.grid line { stroke: var(--rule) }
.chart .speed-tick, .chart .unit { text-anchor: end }

.permitted { fill: var(--ceiling); opacity: 0.11 }
.ceiling { fill: none; stroke: var(--ceiling); stroke-width: 2; stroke-linejoin: round }
.posted { fill: none; stroke: var(--faint); stroke-dasharray: 3 3; opacity: 0.75 }

.board circle { fill: #fff; stroke: #d2281e; stroke-width: 2.5 }
.chart .board text { fill: #111; font-size: 9.5px; font-weight: 700; letter-spacing: -0.5px }
.board.behind { opacity: 0.55 }

/* A temporary restriction is yellow and black, and its board is square. */
.restriction-board rect { fill: var(--restriction); stroke: #111; stroke-width: 1.5 }
.chart .restriction-board text { fill: #111; font-size: 10.5px; font-weight: 700; letter-spacing: -0.5px }
.restriction-board.behind rect { stroke-dasharray: 3 2 }
.restriction-stretch { fill: var(--restriction); opacity: 0.2 }
.restriction-tape { fill: none; stroke: var(--restriction); stroke-width: 5 }
.restriction-tape :last-child { stroke: #111; stroke-dasharray: 4 4 }

.power { --mode: var(--power) }
.coast { --mode: var(--coast) }
.brake { --mode: var(--brake) }
.run { fill: none; stroke: var(--mode); stroke-width: 2.5; stroke-linejoin: round; stroke-linecap: round }

.spell { fill: var(--fault); opacity: 0.06 }
.excess { fill: var(--fault); stroke: var(--fault); stroke-linejoin: round; opacity: 0.75 }

#chart { cursor: crosshair; touch-action: pan-y; border-radius: 0.3rem }
#chart:not(:focus-visible) { outline: 0 }

.places { display: flex; flex-wrap: wrap; align-items: center; justify-content: space-between; gap: 0.5rem; margin-bottom: 0.6rem }
.places > :last-child { position: static; display: flex; flex-direction: row }

.overview { display: block; width: calc(100% - 48px); height: 30px; margin: 0.2rem 10px 0 38px; cursor: ew-resize; touch-action: none }
.overview path { fill: var(--faint); opacity: 0.28 }
.overview rect { fill: var(--power); fill-opacity: 0.1; stroke: var(--power); vector-effect: non-scaling-stroke }

.neutral { stroke: var(--coast); stroke-width: 1.5 }
.notch { fill: var(--mode) }

.ground { fill: light-dark(#e3e8d3, #26332b) }
.rails { fill: none; stroke: var(--faint); stroke-width: 1.5 }
.platform { fill: none; stroke: light-dark(#a39a88, #7d8694); stroke-width: 5 }
.mark { stroke: var(--faint); stroke-dasharray: 1 3 }
.chart .station { fill: var(--ink); font-weight: 600 }
.chart .grade { font-size: 10px }

.footprint { fill: var(--ink); opacity: 0.07 }
.cursor { fill: var(--ink); stroke: var(--sheet); stroke-width: 1.5 }
.far-train { fill: none; stroke: var(--ink); stroke-width: 5 }
.carriage { fill: light-dark(#1c2b45, #c9d6ea) }
.carriage .windows { stroke: var(--sheet); stroke-width: 3; stroke-dasharray: 4 2 }
.carriage .nose { fill: #f2bd42 }

.other-run { fill: none; stroke: var(--ink); stroke-width: 1.25; opacity: 0.6 }

.legend { display: flex; flex-wrap: wrap; align-items: center; gap: 0.2rem 0.9rem; margin: 0.6rem 10px 0 38px; color: var(--faint); font-size: 0.8rem }
.legend > span::before { content: ""; display: inline-block; width: 1rem; margin-right: 0.35rem; border-top: 3px solid var(--mode); vertical-align: middle }
.legend .key-ceiling { --mode: var(--ceiling) }
.legend .key-posted::before { border-top: 1px dashed }
.legend .key-excess::before { border-top: 8px solid var(--fault) }
.legend .key-other-run::before { border-top: 1.25px solid var(--ink); opacity: 0.6 }
.legend .key-restriction { display: flex; align-items: center }
.legend .key-restriction::before { height: 5px; border: 0; background: repeating-linear-gradient(90deg, #111 0 4px, var(--restriction) 0 8px) }
.legend .key-restriction b { order: -1; padding: 0 0.2rem; border: 1.5px solid #111; border-radius: 2px; background: var(--restriction); color: #111; font-size: 0.7rem; line-height: 1.3 }
.legend label { margin-left: auto; color: var(--ink); font-size: inherit }

.train-settings { display: flex; flex-wrap: wrap; align-items: center; gap: 0.3rem 1.5rem; margin-top: 0.6rem; padding-top: 0.5rem; border-top: 1px solid var(--rule) }
.train-settings label { display: flex; flex: 1 1 16rem; align-items: center; gap: 0.6rem; color: var(--faint); font-size: 0.85rem; font-weight: 400 }
.train-settings span { flex: none; width: 8.8rem }
.train-settings strong { color: var(--ink) }
.train-settings input { flex: 1; min-width: 0 }

.timetable, .restriction { display: flex; flex-wrap: wrap; align-items: center; gap: 0.3rem 1.25rem; margin-top: 0.5rem; padding-top: 0.5rem; border-top: 1px solid var(--rule); font-size: 0.85rem }
.timetable .stop, .timetable label, .restriction label { display: flex; align-items: center; gap: 0.4rem }
.timetable label, .restriction label { color: var(--faint); font-size: inherit; font-weight: 400 }
.timetable input, .restriction input { width: 3.7rem; height: 1.9rem; min-height: 0; padding: 0 0.3rem; color: var(--ink); text-align: center }
.timetable button, .restriction button { margin-left: auto }
.restriction input { width: 4.2rem }
.restriction .kept { flex-basis: 100%; margin: 0; color: var(--faint) }
.refusals { flex-basis: 100%; min-width: 0; color: var(--fault); overflow-wrap: anywhere }
.refusals p { margin: 0 }

@media (max-width: 34rem) {
  .timetable .stop strong { width: 6rem }
  .restriction strong { flex-basis: 100% }
  .places .segmented { width: 100% }
  .places .segmented button { flex: 1 1 auto; padding-inline: 0.2rem; font-size: 0.85rem }
  .legend { margin-inline: 0 }
  .legend label { margin-left: 0 }
}
