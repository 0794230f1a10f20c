.cover { max-width: 54rem; margin: clamp(.5rem, 3vh, 3rem) auto 0 }
.words { justify-items: center; gap: 1rem; padding-block: 1.4rem; text-align: center }
h1 { font-size: clamp(2rem, 6vw, 3.1rem); font-style: italic; line-height: 1 }
.prose { max-width: 36rem }

dl { display: grid; grid-template-columns: repeat(auto-fit, minmax(12rem, 1fr)); gap: .6rem; width: 100%; margin: 0 }
dl div { display: block; padding: .7rem .9rem .3rem; border-top: 1px solid var(--rule) }
dt { color: var(--yours); font: 700 1.08rem var(--serif) }
dd { margin: .2rem 0 0; font-size: .86rem; line-height: 1.35 }

form { display: flex; flex-flow: row wrap; align-items: end; justify-content: center; gap: .8rem 1.5rem; text-align: start }
form > * { align-self: end; width: auto; margin: 0 }
label, legend { font-size: .85rem; font-weight: 600 }
#name { width: 10rem; height: 2.4rem; background: white }
fieldset { display: flex; flex-direction: row; gap: .45rem; padding: 0; border: 0 }
legend { margin-bottom: .45rem; padding: 0 }

input[type=radio] {
  appearance: none;
  width: 2.2rem;
  height: 2.2rem;
  margin: 0;
  border: 0;
  border-radius: 50%;
  background: linear-gradient(160deg, var(--hair) 38%, var(--skin) 39%);
  cursor: pointer;
}
input[type=radio]::before, input[type=radio]::after { display: none }
input[type=radio]:checked { box-shadow: 0 0 0 2px var(--paper), 0 0 0 4px var(--hers) }

small { color: var(--faint-ink) }
