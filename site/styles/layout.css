html, body { background: var(--paper); color: var(--ink); font-variant-numeric: tabular-nums }

.app { max-width: 100rem; margin: 0 auto; padding: 0 1.25rem 2rem }

.masthead { display: flex; flex-wrap: wrap; align-items: center; gap: 0.5rem 0.6rem; padding: 0.8rem 0 }
.masthead hgroup { flex: 1 1 13rem; display: block }
.masthead h1 { margin: 0; font: 700 1.35rem/1.2 "Iowan Old Style", Charter, Georgia, serif }
.masthead p { margin: 0; color: var(--faint); font-size: 0.85rem }
.masthead select { width: auto; max-width: 15rem; font-weight: 600 }

.emblem {
  display: grid;
  place-items: center;
  width: 2.5rem;
  height: 2.5rem;
  border-radius: 0.6rem;
  background: #1c2b45;
  color: #f2bd42;
  font-size: 1.35rem;
}

.panel {
  min-width: 0;
  padding: 0.8rem 0.9rem;
  border: 1px solid var(--rule);
  border-radius: 0.75rem;
  background: var(--sheet);
}

.desk { display: grid; grid-template-columns: minmax(0, 1fr) 22rem; gap: 0.75rem; padding: 0 }
.desk > aside { display: grid; grid-template-rows: auto 1fr; gap: 0.75rem }

@media (max-width: 62rem) {
  .desk { grid-template-columns: minmax(0, 1fr) }
  .desk > aside { grid-template-rows: none; grid-template-columns: repeat(auto-fit, minmax(min(19rem, 100%), 1fr)); align-items: start }
}

@media (max-width: 34rem) {
  .app { padding-inline: 0.5rem }
  .panel { padding-inline: 0.6rem }
  .masthead hgroup { flex-basis: calc(100% - 4rem) }
  .masthead > :is(select, button) { flex: 1 1 40%; max-width: none }
}
