.notebook { margin-top: 1.5rem }
h2 { margin-bottom: .6rem; font-size: 1.25rem; font-style: italic; overflow-wrap: anywhere }

.kinds { display: grid; grid-template-columns: repeat(auto-fill, minmax(max(12.5rem, 18%), 1fr)); gap: .75rem }
.entries { display: grid; gap: .45rem; align-content: start; padding: .8rem; border-radius: 12px; background: var(--paper) }
h3 { display: flex; align-items: center; gap: .4rem; font-size: 1rem }
ul { display: grid; gap: .45rem }

.lesson { display: flex; align-items: baseline; gap: .45rem; animation: arrive .6s }
.lesson q { font: italic 1rem/1.25 var(--serif) }
.lesson small { color: var(--faint-ink); white-space: nowrap }
.advice, .warned { padding-left: .55rem; border-left: 2px solid var(--yours); color: var(--yours); font-size: .8rem; line-height: 1.3 }
.warned { display: grid; gap: .3rem; border-left-style: double; border-left-width: 4px }
.warned q { font: italic 1rem/1.25 var(--serif) }
.fate { font-weight: 600 }
.blank { color: var(--faint-ink); font-size: .85rem }
