.hourglass { height: 3px; background: var(--hers); transform-origin: left; animation: run linear }
@keyframes run { from { scale: 0 1 } }

.options { display: flex; flex-wrap: wrap; gap: 1rem; margin-top: .5rem }
.options li { flex: 1; color: var(--hers); font: italic 1.05rem/1.25 var(--serif); text-align: center }
.aside { margin-top: 1.5rem; color: var(--faint-ink); font-size: .85rem; text-align: center }

.plain-notices p { margin-bottom: .6rem; color: var(--hers); font-size: .92rem; font-weight: 600; text-align: center }

.diary { margin-top: 1.5rem }
.diary h2 { margin-bottom: .6rem; font-size: 1.25rem; font-style: italic }
.diary ol { display: grid; grid-template-columns: repeat(auto-fill, minmax(max(12.5rem, 18%), 1fr)); gap: .75rem }
.diary li { display: flex; flex-direction: column; gap: .25rem; padding: .8rem; border-radius: 12px; background: var(--paper); animation: arrive .6s }
.diary h3 { color: var(--hers); font-size: 1rem }
.diary strong { font-size: .85rem }
.diary p { flex: auto; font: .95rem/1.35 var(--serif) }
.diary small { color: var(--tone); font-weight: 600 }

.last-words { justify-items: center; max-width: 38rem; margin: 0 auto; padding-block: 2rem; text-align: center }
.last-words > * { animation: arrive 1.5s backwards }
.last-words .prose { font-size: 1.25rem }
.last-words .thinking, .last-words .retelling { animation-delay: 2.5s }
