@import "stet/look";
@import "./paints.css";

@palette { color: #35608f; gray: warm }

/* Blue is always yours, and coral is always hers. */
:root {
  --ink: #2d2a3e;
  --faint-ink: #655f70;
  --paper: #fffaf0;
  --desk: #f4ead8;
  --rule: #e2d5bd;
  --yours: #35608f;
  --yours-wash: #e0e9f1;
  --hers: #b8402c;
  --hers-wash: #fce3d6;
  --well: #2f7550;
  --so-so: #85690f;
  --badly: #74519b;
  --serif: "Iowan Old Style", "Palatino Linotype", Palatino, Charter, Georgia, serif;
  --radius: 10px;
}

html, body { background: var(--desk); color: var(--ink) }
h1, h2, h3 { font-family: var(--serif); letter-spacing: 0 }
h1, h2, h3, p, ul, ol { margin: 0 }
ul, ol { padding: 0; list-style: none }
li { margin: 0 }
[tabindex="-1"]:focus { outline: none }

/* The picture's height follows the book's width, so a short window gets a narrower book, in which
   the menu still shows without scrolling. */
.book { max-width: clamp(70rem, 222vh - 27rem, 90rem); margin: 0 auto; padding: 0 1rem 2rem }

.spread { --side: 13.5rem; display: grid; grid-template-columns: var(--side) minmax(0, 1fr) var(--side); gap: .75rem }

.sheet {
  position: relative;
  grid-area: 1 / 2;
  overflow: hidden;
  border-radius: 14px;
  background: var(--paper);
  box-shadow: 0 1px 2px #4a35141f, 0 10px 30px -10px #4a351440;
}

/* As the page changes, the browser scrolls to hold still whatever is at the top of the window. In
   the last chapter that's the sheet itself, and never a part of it that the clock will replace. Nor
   is it the foot of something that you've scrolled past, which a jump to the album allows for. */
.last-chapter .sheet > * { overflow-anchor: none }
html:has(.last-chapter) { --scrolled-past: 8rem; scroll-padding-top: var(--scrolled-past) }
#album, #album-title { scroll-margin-top: calc(-1 * var(--scrolled-past)) }

.words { display: grid; gap: .75rem; align-content: start; padding: 1rem 1.5rem 1.25rem }
.words h2 { font-size: 1.6rem; line-height: 1.15 }
.prose { font: 1.15rem/1.45 var(--serif) }
.thinking { color: var(--hers); font: italic 1.02rem/1.35 var(--serif) }

.outcome-well { --tone: var(--well) }
.outcome-so_so { --tone: var(--so-so) }
.outcome-badly { --tone: var(--badly) }

.pip { display: inline-block; flex: none; width: .7rem; height: .7rem; border-radius: 80% 0; background: var(--tone); animation: arrive .6s }

button { max-width: 100%; height: auto; min-height: 2.4rem; padding-block: .3rem; white-space: normal }
button.quietly { border: 1.5px solid var(--faint-ink); background: white; color: var(--ink) }
button.quietly:hover { background: var(--desk) }
button.choose, button.onward { border-color: transparent; background: var(--yours); color: white }
button.onward { background: var(--ink) }
button.advise { border: 1.5px solid var(--yours); background: white; color: var(--yours) }
button.choose:hover, button.onward:hover { filter: brightness(1.2) }
button.advise:hover { background: var(--yours-wash) }

@keyframes arrive { from { opacity: 0; translate: 0 .4rem } }

@media (prefers-reduced-motion: reduce) {
  *, *::before, *::after { animation: none !important; transition: none !important }
}

@media (max-width: 66rem) {
  .spread { grid-template-columns: minmax(0, 1fr); max-width: 50rem; margin: 0 auto }
  .sheet { grid-area: auto }
}

@media (max-width: 40rem) {
  .book { padding-inline: .5rem }
  .words { padding-inline: 1rem }
}
