.store { border-bottom: 8px solid #17432f; border-radius: 16px 16px 0 0; background: #d5ebf2; color: var(--ink) }

/* The roof. */
header { display: flex; align-items: center; gap: 4px 12px; min-height: 42px; padding: 4px 12px; border-radius: 16px 16px 0 0; background: #1f7a4d; color: white }
.title { display: flex; flex-wrap: wrap; align-items: center; gap: 0 12px }
h2 { display: flex; flex: none; align-items: center; gap: 6px; margin: 0; color: inherit; font-size: 1.1rem }
.add { flex: none; margin-inline-start: auto }
p { max-width: none; margin: 0; font-size: 0.8rem; line-height: 1.1rem }

.shelves { outline: none; display: grid; grid-template-columns: repeat(3, minmax(0, 1fr)); gap: 8px; padding: 8px 8px 0 }
.shelf { padding: 4px 8px 2px; border: 3px solid #b98546; border-radius: 8px 8px 0 0; background: #f2d29b }

.keeping { position: relative; display: grid; grid-template-columns: 1fr auto; align-items: center }
h3 { display: flex; align-items: center; gap: 4px; margin: 0; color: inherit; font-family: var(--font-heading); font-size: 1rem }
h3 img { width: 28px }
label { color: inherit; font-size: 0.8rem }
.keeping label { display: flex; align-items: center; gap: 6px; margin: 0 }
.keeping label :global(input) { width: 3rem }
.unit { width: 2.2rem }

.remark { grid-column: 1 / -1; display: flex; align-items: center; justify-content: space-between; gap: 8px; height: 2.4rem }
button { background: #fffaf0; color: var(--ink) }

ul { display: grid; grid-template-columns: repeat(auto-fill, minmax(min(290px, 100%), 1fr)); margin: 0; padding: 0; list-style: none }
.lot { position: relative; display: flex; align-items: center; gap: 8px; margin: 0; padding-block: 4px; border-top: 2px solid #e2bc7d; container-type: inline-size }
.lot label { display: grid; flex: none; gap: 0; width: 4.8rem; margin: 0; line-height: 1.1rem; text-align: center }

/* There's always room for the third line, which is the warning. */
.fate { display: grid; align-content: center; height: 3.3rem; white-space: nowrap }
.last-day { color: #8a2c00; font-weight: 700 }
.spoiled { padding: 1px 8px; border-radius: 99px; background: #b3261e; color: white }

.staying { position: absolute; top: 6px; right: -4px; display: flex }
.staying > :global(*) { flex: none; width: 38px; height: 38px; margin-inline-start: -24px }

@container (width < 320px) {
  .staying > :global(:not(:first-child)) { display: none }
}

/* This lies over the words beside or below its field, so that nothing moves when it appears. */
.remedy { position: absolute; z-index: 3; display: grid; align-items: center; padding: 0 8px; pointer-events: none }
.lot :global(.remedy) { inset: 2px 0 2px 5.2rem }
.keeping :global(.remedy) { inset: auto 0 0; height: 2.3rem }

@media (width < 1000px) {
  .shelves { grid-template-columns: minmax(0, 1fr); gap: 4px; padding: 4px 4px 0 }
}
