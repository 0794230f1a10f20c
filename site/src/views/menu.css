.question {
  justify-self: end;
  padding: .4rem .9rem;
  border-radius: 1rem 1rem .2rem 1rem;
  background: var(--hers-wash);
  color: var(--hers);
}
.question span { margin-right: .6rem; font-size: .78rem; font-weight: 700 }
.question q { color: var(--ink); font: italic 1.1rem var(--serif) }

.options { display: grid; grid-template-columns: repeat(3, 1fr); gap: 1rem .6rem; margin-top: .4rem }

.option {
  position: relative;
  display: grid;
  gap: .5rem;
  align-content: space-between;
  padding: .85rem .6rem .6rem;
  border: 1.5px solid var(--rule);
  border-radius: 12px;
  background: white;
  text-align: center;
}
.option strong { font: 600 1.03rem/1.2 var(--serif) }
.option.leaning { border-color: var(--hers) }

.lean {
  position: absolute;
  top: -.65rem;
  left: 50%;
  translate: -50% 0;
  padding: 0 .55rem;
  border-radius: 1rem;
  background: var(--hers);
  color: white;
  font-size: .72rem;
  line-height: 1.2rem;
  white-space: nowrap;
}

.verbs { display: flex; gap: .35rem }
.verbs button { flex: auto; padding-inline: .4rem; font-size: .85rem }

.quiet { display: flex; align-items: center; justify-content: space-between; gap: 1rem }
.quiet button { flex: none }

/* This sits on the picture's lower edge and takes no room, so a short window still shows the menu. */
.second-thought { display: flex; align-items: center; justify-content: end; height: 0; padding-inline: 1rem }
.second-thought button { position: relative; min-height: 1.9rem; padding: 0 .6rem; gap: .3rem; background: var(--paper); color: var(--faint-ink); font-size: .82rem }
.second-thought button:hover { background: var(--desk); color: var(--ink) }

@media (max-width: 40rem) {
  /* A phone's picture is too small to cover, and a thumb needs more to aim at. */
  .second-thought { height: auto; margin-bottom: -1rem; padding-inline: .4rem }
  .second-thought button { min-height: 2.75rem; outline-offset: -3px }
  .options { grid-template-columns: 1fr }
  .quiet { flex-direction: column; align-items: stretch; gap: .5rem }
}
