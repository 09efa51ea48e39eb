.explanation { display: grid; gap: 12px; outline: none; scroll-margin: 2rem }
.explanation > * { margin: 0 }
h2 { color: var(--player); font: italic 600 1.4rem / 1.2 var(--font-heading) }

.legend { display: grid; grid-template-columns: auto 1fr; align-items: center; gap: 6px 12px }
.legend > * { margin: 0 }
dt { padding: 3px 12px; border-radius: 8px; font-weight: 600 }
.sweet { background: var(--sweet); color: var(--on-sweet) }
.tense { background: var(--tense); color: var(--on-tense) }
.harsh { background: var(--harsh); color: var(--on-harsh) }
.warned { display: flex; align-items: center; justify-content: center; background-image: var(--stripes) }
.warned span { display: flex; align-items: center; padding: 0 6px; border-radius: 6px; background: var(--background); color: #fff }
.warned :global(svg) { width: 0.75em; fill: currentColor; color: var(--clash) }
.marked { border-inline: 1px solid var(--clash); border-radius: 0; background: color-mix(in srgb, var(--clash) 25%, transparent) }
