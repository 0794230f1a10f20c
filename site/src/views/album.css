.album { display: grid; gap: 1rem; margin-top: 1.5rem; padding: 1.5rem clamp(.5rem, 4vw, 3rem); animation: arrive 1s }
h2 { font-size: 1.6rem; font-style: italic }
h2, .prose { text-align: center }

.chart { --labels: 11.5rem; --largest-mark: 2rem; display: grid; gap: .7rem; padding-right: 1rem }
.lifeline { display: grid; grid-template-columns: var(--labels) 1fr; align-items: start }
h3 { display: flex; align-items: center; gap: .4rem; min-height: 2rem; font-size: 1.02rem }
h3 small { color: var(--hers); font: .75rem var(--font-sans) }

.years { position: relative; min-height: 2rem; margin-left: 1rem; container-type: inline-size }
.years::before {
  content: "";
  position: absolute;
  inset: .75rem 0 auto;
  height: .5rem;
  border-radius: 1rem;
  background: linear-gradient(90deg, #8fb0d3 var(--crossing), #f3a48f var(--crossing));
}

/* A mark is never wider than two of the sixteen years. */
.mark {
  --size: min(var(--largest-mark), 12cqw);
  position: absolute;
  top: 1rem;
  z-index: 1;
  display: grid;
  place-content: center;
  width: var(--size);
  height: var(--size);
  margin: calc(var(--size) / -2);
  border: 2px solid var(--paper);
  border-radius: 50%;
  background: var(--tone);
  color: white;
  font-size: calc(var(--size) / 2);
}
.turned, .ring { box-shadow: 0 0 0 2.5px var(--yours) }
.ring { width: .7rem; height: .7rem; margin-inline: 3px; border-radius: 50% }

/* Once a year is narrower than a mark, the earlier of two neighbors hangs below the line. */
@container (width < 32rem) {
  .crowded { top: calc(1.1rem + var(--size)) }
  .crowded::before { content: ""; position: absolute; bottom: 100%; left: calc(50% - .8px); width: 1.6px; height: calc(var(--size) / 2); background: var(--tone) }
  .years:has(.crowded)::after { content: ""; display: block; height: calc(1.1rem + 1.5 * var(--largest-mark)) }
}

.lifeline:has(.flag) { padding-top: 1.1rem }
.flag { position: absolute; bottom: 100%; display: grid; place-items: end start; width: 1.5rem; height: 1.5rem; margin-left: -.2rem; color: var(--yours); font-size: 1.2rem }
.flag::after { content: ""; position: absolute; top: calc(100% - .2rem); left: .15rem; width: 1.6px; height: 1rem; background: currentColor }

.ages { position: relative; height: 1.2rem; margin-left: calc(var(--labels) + 1rem); color: var(--faint-ink); font-size: .8rem }
.ages span { position: absolute; translate: -50% 0 }

.legend { display: flex; flex-wrap: wrap; justify-content: center; gap: .3rem 1.1rem; color: var(--faint-ink); font-size: .8rem }
.legend li { display: flex; align-items: center; gap: .3rem }

.figures { display: grid; grid-template-columns: repeat(auto-fit, minmax(min(14rem, 100%), 1fr)); gap: 1rem 2rem; padding-top: 1rem; border-top: 1px solid var(--rule); text-align: center }
.figures strong { display: block; color: var(--hers); font: 700 1.9rem var(--serif) }
button { justify-self: center }

@media (max-width: 40rem) {
  .chart { --labels: 0rem; --largest-mark: 1.6rem }
  .lifeline { grid-template-columns: 1fr }
  h3 { min-height: 0 }
  .lifeline:has(.flag) { row-gap: 1.5rem; padding-top: 0 }
}
