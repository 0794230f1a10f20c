.diary { margin-top: 1.5rem }
.diary h2 { margin-bottom: .6rem; font-size: 1.25rem; font-style: italic }
.diary ol { display: grid; grid-template-columns: repeat(auto-fill, minmax(max(12.5rem, 18%), 1fr)); gap: .75rem }
.diary li { display: flex; flex-direction: column; gap: .25rem; padding: .8rem; border-radius: 12px; background: var(--paper); animation: arrive .6s }
.diary h3 { color: var(--hers); font-size: 1rem }
.diary strong { font-size: .85rem }
.diary p { flex: auto; font: .95rem/1.35 var(--serif) }
.diary small { color: var(--tone); font-weight: 600 }
