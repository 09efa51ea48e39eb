.explanation { display: grid; gap: 12px; outline: none }
.explanation > * { margin: 0 }
h2 { color: var(--player); font: italic 600 1.4rem / 1.2 var(--font-heading) }

.legend { display: grid; grid-template-columns: auto 1fr; align-items: center; gap: 6px 12px }
.legend > * { margin: 0 }
dt { padding: 3px 12px; border-radius: 8px; font-weight: 600 }
.sweet { background: var(--sweet); color: var(--on-sweet) }
.tense { background: var(--tense); color: var(--on-tense) }
.harsh { background: var(--harsh); color: var(--on-harsh) }
