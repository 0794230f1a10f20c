hgroup { display: flex; flex-wrap: wrap; align-items: baseline; justify-content: space-between; gap: .2rem 1rem }

.tag { color: var(--yours); font-size: .85rem; font-weight: 600 }
.tag.hers { color: var(--hers) }

.result { display: grid; gap: .5rem; animation: arrive .5s }
.decided { color: var(--faint-ink); font-size: .92rem }
.decided strong { margin-right: .6rem; color: var(--ink) }

.outcome {
  padding: .12rem .55rem;
  border-radius: 1rem;
  background: var(--tone);
  color: white;
  font-size: .75rem;
  white-space: nowrap;
}

.wobble, .aftermath {
  display: flex;
  flex-wrap: wrap;
  align-items: center;
  justify-content: end;
  gap: .6rem;
  padding-top: .85rem;
  border-top: 1px solid var(--rule);
  animation: arrive .5s .2s backwards;
}
.wobble p { flex: auto; font: italic 1.05rem var(--serif) }

.changes { display: grid; flex: 1 1 20rem; justify-items: start; gap: .35rem }
.changes li { padding: .3rem .7rem; border-radius: 8px; font-size: .92rem }
.for-her { background: var(--hers-wash) }
.for-her.nothing { background: var(--desk) }
.for-you { background: var(--yours-wash) }

.news { position: absolute; inset: .8rem .8rem auto; display: grid; justify-items: center; gap: .4rem }
.news p {
  padding: .4rem 1rem;
  border-radius: 1.2rem;
  background: var(--hers);
  box-shadow: 0 3px 10px #2d2a3e40;
  color: white;
  font-size: .88rem;
  animation: arrive .6s .4s backwards;
}
.news q { margin-right: .4rem; font: italic 700 1.1rem var(--serif) }

@media (max-width: 40rem) {
  .news { position: static; gap: 1px }
  .news p { width: 100%; border-radius: 0; box-shadow: none }
}
