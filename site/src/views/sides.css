/* This lies over the whole spread, so that a card can travel across the picture. */
.sides {
  position: relative;
  display: grid;
  grid-area: 1 / 1 / 2 / 4;
  grid-template-columns: var(--side) var(--side);
  grid-template-rows: auto 1fr;
  justify-content: space-between;
  container-type: inline-size;
  pointer-events: none;
}

.side-of-page { min-width: 0; grid-row: 1 / 3; padding: .7rem .9rem; border-radius: 14px }
.side-of-page.yours { grid-column: 1; background: var(--yours-wash); color: var(--yours) }
.side-of-page.hers { grid-column: 2; background: var(--hers-wash); color: var(--hers) }
h2 { display: flex; align-items: baseline; justify-content: space-between; font-size: 1.35rem; font-style: italic }
h2 span { overflow: hidden; padding-right: .3rem; text-overflow: ellipsis; white-space: nowrap }
h2 small { color: inherit; font-size: 1rem }

ul { --gutter: .6rem; display: grid; grid-area: 1 / 1 / 2 / 3; gap: .6rem; align-content: start; padding: 3.1rem var(--gutter) .6rem }

.last-chance { grid-area: 2 / 1; padding: 0 .9rem .7rem; color: var(--yours); font-size: .75rem; line-height: 1.3 }

.lane { --card: calc(var(--side) - 2 * var(--gutter)); position: relative }
.lane::before, .lane::after { content: ""; position: absolute; inset-block: 0; width: var(--card); box-sizing: border-box; border: 1.5px dashed; border-radius: 10px; opacity: .3 }
.lane::before { left: 0; color: var(--yours) }
.lane::after { right: 0; color: var(--hers) }

.kind {
  --holder: var(--yours);
  position: relative;
  z-index: 1;
  display: grid;
  gap: .15rem;
  align-content: space-between;
  width: var(--card);
  min-height: 6.4rem;
  padding: .6rem .65rem .45rem;
  border: 2px solid transparent;
  border-radius: 10px;
  background: white;
  box-shadow: 0 1px 3px #2d2a3e2e;
  pointer-events: auto;
  transition: translate 1.8s cubic-bezier(.6, 0, .25, 1), border-color .4s;
}
.kind.hers { --holder: var(--hers); translate: calc(100cqw - var(--side)) 0 }
.kind.current { border-color: var(--holder) }

h3 { display: flex; flex-wrap: wrap; align-items: center; gap: .1rem .4rem; color: var(--holder); font-size: 1.08rem; transition: color 1.8s }
.standing, .holder { color: var(--faint-ink); font-size: .78rem }
.parting-words { color: var(--yours); font: italic .92rem/1.2 var(--serif) }
footer { display: flex; flex-wrap: wrap; align-items: center; justify-content: space-between; min-height: 1.7rem }
footer button { min-height: 1.7rem; padding: 0 .35rem; gap: .15rem; background: var(--yours-wash); color: var(--yours); font-size: .74rem }
footer button:hover { background: var(--hers-wash); color: var(--hers) }

.judgment { display: flex; gap: 2px; margin-left: auto }

/* Two cards side by side need nearly all of a very narrow screen. */
@container (width < 19rem) {
  ul { --gutter: .2rem }
  .kind { padding-inline: .3rem }
  .side-of-page, .last-chance { padding-inline: .5rem }
}

@media (max-width: 66rem) {
  .sides { --side: calc(50cqw - .25rem); grid-area: auto; grid-template-columns: 1fr 1fr; gap: .5rem }
}
