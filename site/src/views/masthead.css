header { display: grid; grid-template-columns: minmax(13.5rem, auto) 1fr 13.5rem; align-items: center; gap: .75rem; height: 4rem }
hgroup { display: block }
h1 { font-size: 1.2rem; font-style: italic; line-height: 1.2; white-space: nowrap }
#chapter { color: var(--faint-ink); font-size: .8rem; white-space: nowrap }
button { justify-self: end; color: var(--faint-ink); font-size: .82rem; white-space: nowrap }

.road { position: relative; height: 3rem; margin: 0 1.2rem 0 2.4rem; border-bottom: 2px dotted #b9a988 }
.road svg { position: absolute; bottom: 0; width: 3.3rem; margin-left: -2.3rem; transition: left 1.2s ease-in-out }

@media (max-width: 66rem) {
  header { grid-template-columns: auto 1fr auto; max-width: 50rem; margin: 0 auto }
}

@media (max-width: 40rem) {
  header { height: auto; gap: 0; padding: .5rem 0 .6rem .4rem; grid-template-columns: 1fr auto }
  h1, #chapter { white-space: normal }
  .road { grid-area: 2 / 1 / 3 / 3 }
}
