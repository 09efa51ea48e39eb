.keyboard {
  display: grid;
  grid-template-columns: repeat(11, minmax(0, 1fr));
  gap: clamp(2px, 0.7vw, 10px);
  touch-action: none;
  user-select: none;
  -webkit-user-select: none;
}

/* The three colors differ in brightness and in the shape of their lamp, and not only in hue. */
.key {
  position: relative;
  display: flex;
  flex-direction: column;
  align-items: center;
  gap: 4px;
  min-width: 0;
  height: clamp(8.25rem, 18vh, 10.5rem);
  padding: 14px 0 10px;
  border-radius: 6px 6px 16px 16px;
  background-color: #2c2950;
  background-image: linear-gradient(#ffffff26, transparent 45%, #00000026);
  color: #cfcaea;
  cursor: pointer;
  transition: background-color 110ms, color 110ms, box-shadow 110ms, translate 50ms;
}

.key[data-color="sweet"] { background-color: var(--sweet); color: var(--on-sweet); box-shadow: 0 0 26px #7ee8b455 }
.key[data-color="tense"] { background-color: var(--tense); color: var(--on-tense) }
.key[data-color="harsh"] { background-color: var(--harsh); color: var(--on-harsh) }

/* A warned key keeps its color, but is shaded and striped, and doesn't glow. */
.key.warned:not(.down) { background-image: var(--stripes); box-shadow: none }
.warned .color { border-radius: 4px; background-color: inherit }
.key:disabled { opacity: 1; cursor: default }
.key.down { background-color: var(--player); color: #2b2140; box-shadow: 0 0 36px #fff1d099; translate: 0 4px }

.lamp { width: 14px; height: 14px; flex: none; background: currentColor; clip-path: circle(15%) }
[data-color="sweet"] .lamp { clip-path: circle(45%) }
[data-color="tense"] .lamp { clip-path: polygon(50% 5%, 100% 95%, 0 95%) }
[data-color="harsh"] .lamp {
  clip-path: polygon(18% 0, 50% 32%, 82% 0, 100% 18%, 68% 50%, 100% 82%, 82% 100%, 50% 68%, 18% 100%, 0 82%, 32% 50%, 0 18%);
}

.color { font-size: clamp(0.58rem, 1.5vw, 0.78rem) }
/* This comes and goes while a key is down, so a finger has to land on the key and not on it. */
.countdown {
  display: flex;
  align-items: center;
  padding: 1px clamp(2px, 0.6vw, 8px);
  border-radius: 6px;
  background: var(--background);
  color: #fff;
  font-size: clamp(0.85rem, 1.6vw, 1rem);
  line-height: 1.25;
  white-space: pre;
  pointer-events: none;
}

.countdown :global(svg) { width: 0.75em; height: 0.75em; fill: currentColor; color: var(--clash) }
.syllable { margin-top: auto; font: italic 600 clamp(1rem, 2.6vw, 1.7rem) / 1.1 var(--font-heading) }

kbd { min-width: 1.6em; border: 1px solid; background: none; box-shadow: none; color: inherit; opacity: 0.8; text-align: center }

@media (hover: none) {
  kbd { display: none }
}

@media (max-height: 32rem) and (orientation: landscape) {
  .key { display: grid; grid-template: auto 1fr auto / auto auto; justify-content: center; gap: 0 4px; height: 5.25rem; padding: 6px 0 }
  .lamp { width: 11px; height: 11px }
  .countdown, .syllable { grid-column: 1 / -1; justify-self: center }
  .syllable { grid-row: 3; font-size: 1.25rem }
  kbd { display: none }
}
