.options { display: flex; flex-wrap: wrap; gap: 1rem; margin-top: .5rem }
.options li { flex: 1; color: var(--hers); font: italic 1.05rem/1.25 var(--serif); text-align: center }
.aside { margin-top: 1.5rem; color: var(--faint-ink); font-size: .85rem; text-align: center }
