.sky {
  --bird-size: clamp(26px, min(3.2vw, 5.4vh), 46px);
  --note-width: clamp(4px, min(0.7vw, 2vh - 8px), 10px);

  position: absolute;
  inset: 0;
  overflow: hidden;
  border-radius: 18px;
  background:
    radial-gradient(circle at 30% 20%, #fff9 0.6px, transparent 1.4px) 0 0 / 173px 131px,
    radial-gradient(circle at 70% 60%, #fff6 0.5px, transparent 1.2px) 0 0 / 229px 97px,
    radial-gradient(ellipse 55% 60% at 33% 108%, #e0806a66, transparent),
    linear-gradient(#15163a, #262056 55%, #472a62);
}

.hills { position: absolute; bottom: 0; width: 100%; height: 16%; fill: #16123380 }
.staff { position: absolute; inset: 54px 0 26px }

/* The notes stop short of the wires' labels. */
.notes { position: absolute; width: 100%; height: 100%; overflow: visible; clip-path: inset(-50% 0 -50% 38px) }
.notes * { vector-effect: non-scaling-stroke }

.wire { position: absolute; inset-inline: 38px 0; border-top: 1px solid #ffffff12; color: #a9a3d0 }
.wire.home { border-color: #ffffff38; color: #e6e2ff }
.wire span { position: absolute; left: -26px; font: italic 0.75rem / 0 var(--font-heading) }

.beat { stroke: #ffffff0a }
.beat.strong { stroke: #ffffff20 }
.coming { fill: #ffffff0f }
.closing { fill: #c58aff1c }
.chord { fill: #7ee8b42e }
.now { stroke: #fff1d088; stroke-width: 1.5 }

/* Each part is nudged a little, so that two voices on one note both show. */
.part, .nudged { transform: translateY(calc(var(--nudge) * 1px)) }
.player { --nudge: 0 }
.jay { --nudge: 0.9 }
.martin { --nudge: -0.9 }
.finch { --nudge: -0.45 }

.ready .part { opacity: 0.6 }
.slurs { fill: none; stroke: currentColor; stroke-width: 1.5; opacity: 0.35 }
.note { stroke: currentColor; stroke-width: var(--note-width); stroke-linecap: round; opacity: 0.9 }
.sky:not(.finished) .note.sung { opacity: 0.4 }
.playing .note.sounding { stroke-width: calc(var(--note-width) * 1.4); opacity: 1 }

/* The band's outline keeps it in sight when a long round leaves each beat less than a pixel. */
.band { fill: var(--clash); fill-opacity: 0.22; stroke: var(--clash); stroke-opacity: 0.55 }
.bolt { fill: none; stroke: #ffd9d4; stroke-width: 1.5 }
.ring { stroke: #fff; stroke-width: calc(var(--note-width) + 7px); stroke-linecap: round }
.gap { stroke: var(--harsh); stroke-width: calc(var(--note-width) + 4px); stroke-linecap: round }

.perch {
  position: absolute;
  transform-origin: 50% 105%;
  transition: top 110ms ease-out, translate 160ms, scale 300ms;
}

.perch.hanging { scale: 1 -1 }

@media (prefers-reduced-motion: reduce) {
  .perch { transition: none }
}

/* The caption takes two lines here, and mustn't hide a mark on the highest note. */
@media (max-width: 38rem) {
  .staff { top: 70px }
}

@media (max-height: 32rem) and (orientation: landscape) {
  .sky { --bird-size: 20px }
  .staff { inset: 30px 0 10px }
  .wire span { font-size: 0.65rem }
}
