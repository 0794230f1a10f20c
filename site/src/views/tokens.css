.tokens { display: none }

@media (max-width: 66rem) {
  .tokens {
    position: relative;
    display: flex;
    align-items: center;
    justify-content: space-between;
    min-height: 2.6rem;
    border-radius: 1.3rem;
    background: linear-gradient(90deg, var(--yours-wash) 48%, var(--hers-wash) 52%);
    font: italic 700 .85rem var(--serif);
    container-type: inline-size;
  }
  .tokens > span { margin-inline: .6rem; color: var(--yours) }
  .tokens > span + span { color: var(--hers) }

  /* Each half has a place for every kind, between its label and the middle. */
  .token {
    --label: 3.6rem;
    --step: min(1.65rem, (50cqw - var(--label) - .15rem) / 5);
    position: absolute;
    left: calc(var(--label) + var(--place) * var(--step));
    display: grid;
    place-content: center;
    width: calc(var(--step) - .1rem);
    aspect-ratio: 1;
    border-radius: 50%;
    background: var(--yours);
    color: white;
    font-size: calc(var(--step) * .52);
    transition: left 1.4s ease-in-out, background 1.4s;
  }
  .token.hers { left: calc(100cqw - var(--label) + .1rem - (5 - var(--place)) * var(--step)); background: var(--hers) }

  /* With no room beside the labels, the tokens go under them. */
  @container (width < 21rem) {
    .tokens > span { margin: .3rem .8rem 2.1rem }
    .token { --label: .55rem; bottom: .45rem }
  }
}
