button.drive { background: #f2bd42; color: #1c2430 }
button.drive:hover { background: #f7cd68 }

.drivers-desk { width: 56rem; max-width: calc(100vw - 1rem); background: var(--sheet); color: var(--ink) }
.drivers-desk h2 { margin: 0 0 0.6rem; font-size: 1.1rem }
.drivers-desk .controls { display: grid; grid-template-columns: minmax(7rem, 11rem) minmax(11rem, 1fr); align-items: center; gap: 4% }
.drivers-desk footer { display: flex; flex-wrap: wrap; justify-content: end; gap: 0.5rem }
.drivers-desk footer .segmented { margin-right: auto }
.trail { --mode: var(--ink) }

.times { display: flex; flex-wrap: wrap; align-items: baseline; gap: 0 1rem; margin: 0 0 0.4rem }
.times strong { color: var(--ink); font-size: 1.4rem }
.times .due-out { color: var(--coast); font-weight: 600 }
.times .due-out.waiting { color: var(--ceiling) }
.times .due { margin-left: auto; color: var(--faint) }

.handle { display: grid; gap: 0.3rem }
.handle strong { color: var(--mode); font-size: 1.4rem; text-align: center }
.handle input { width: 100% }
.handle .ends { display: flex; justify-content: space-between; color: var(--faint); font-size: 0.8rem }
