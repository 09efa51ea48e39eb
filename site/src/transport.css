/* The bar keeps its height whatever it says, so that the keys never move under a finger. */
.transport { display: grid; grid-template-columns: minmax(0, 1fr) auto; align-items: center; gap: 4px 16px }
.outlook { display: flex; align-items: center; gap: 12px; height: 2.5rem; padding-inline: 4px; white-space: nowrap }
.count { flex: 0 0 6.8rem; font-variant-numeric: tabular-nums }
.rest { border-radius: 4px; background: var(--notice); box-shadow: 0 0 0 2px var(--notice); color: #241500; text-align: center }
.due { flex: 0 1 8rem; overflow: hidden; text-overflow: ellipsis }
i { font: italic 600 clamp(0.95rem, 1.7vw, 1.2rem) / 1.2 var(--font-heading) }
.phrase { color: var(--player); white-space: normal; word-spacing: 0.2em }
.hint { white-space: normal }
.buttons { flex-wrap: nowrap; --gap: 8px }
.pause { min-width: 6.6rem }

/* A finished round has five buttons, so there Take back, which is disabled, keeps only its icon. */
@media (max-width: 64rem) {
  .buttons :global(button) { padding-inline: 8px; font-size: 0.875rem }
  .buttons .take-back.crowded { flex: none }
  .crowded span { display: none }
  .buttons .crowded :global(svg) { display: block }
}

@media (max-width: 50rem) {
  .transport { grid-template-columns: minmax(0, 1fr) }
  .buttons { order: -1 }
  .buttons :global(button) { flex: auto }
  .buttons :global(.ghost) { padding-inline: 6px }
  .outlook { gap: 6px; font-size: 0.8rem }
  .count { flex-basis: 6rem }
}

@media (max-width: 32rem) {
  .buttons { --gap: 6px }
  .buttons :global(svg) { display: none }
  .pause { min-width: 4.6rem }
}

@media (max-width: 23rem) {
  .buttons { --gap: 4px }
  .buttons :global(button) { font-size: 0.8rem }
}

@media (max-height: 32rem) and (orientation: landscape) {
  .transport { grid-template-columns: minmax(0, 1fr) auto; column-gap: 8px }
  .buttons { order: 0 }
  .buttons :global(button) { flex: none; height: 2.25rem; min-height: 0 }
}

@media (max-height: 32rem) and (orientation: landscape) and (max-width: 48rem) {
  .buttons :global(svg), .muted:has(+ .phrase), .take-back span { display: none }
  .buttons .take-back :global(svg) { display: block }
}
