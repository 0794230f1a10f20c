.asking { display: grid; gap: .75rem }
h2 { font-size: 1.4rem }

fieldset { display: grid; gap: .35rem; min-width: 0; margin: 0; padding: 0; border: 0 }
legend { margin-bottom: .45rem; padding: 0; color: var(--yours); font-size: .92rem; font-weight: 600 }

label {
  display: flex;
  align-items: center;
  gap: .65rem;
  min-height: 2.75rem;
  margin: 0;
  padding: .35rem .7rem;
  border: 1.5px solid var(--rule);
  border-radius: 10px;
  cursor: pointer;
}
label:has(:checked) { border-color: var(--yours); background: var(--yours-wash) }
input { flex: none }

q { display: block; font: italic 1.05rem/1.25 var(--serif) }
small, .too-soon { color: var(--faint-ink) }
.felt { display: inline-block; padding: .05rem .5rem; border-radius: 1rem; background: var(--hers-wash); color: var(--hers); font-size: .75rem; font-style: normal }

/* The buttons stay in reach while a long list scrolls behind them. */
dialog.handover { padding-bottom: 0; scroll-padding-bottom: 5rem }
footer { position: sticky; bottom: 0; display: flex; flex-wrap: wrap; justify-content: end; gap: .5rem; margin: 0; padding: .7rem 0 1rem; border-top: 1px solid var(--rule); background: white }

@media (max-width: 19rem) {
  dialog.handover { padding-inline: .75rem }
}
