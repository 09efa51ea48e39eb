@import "stet/look";

@palette { color: #8f7bf0; buttons: ink }

:root {
  --font-heading: "Iowan Old Style", "Palatino Linotype", Palatino, Georgia, serif;
  --radius: 10px;

  /* The score's least height, and how far down the window the title and the score surely reach. */
  --score-height: max(15rem, 38dvh);
  --above-bar: calc(3rem + var(--score-height));
  --strip-height: 2.75rem;

  --sweet: #7ee8b4;
  --tense: #c9913a;
  --harsh: #5c1f33;
  --on-sweet: #08301f;
  --on-tense: #241500;
  --on-harsh: #ffb3b8;
  --notice: #ffd48a;
  --clash: #ff6b5e;
  --stripes: repeating-linear-gradient(-45deg, #00000052 0 6px, #00000024 6px 12px);

  --player: #fff1d0;
  --jay: #6cc4ff;
  --martin: #b79cff;
  --finch: #ff94c2;
}

/* The page is always at dusk, since the keys can only glow against something dark. */
html:has(.dark), .dark {
  --background: #100f24;
  --card: #1b1938;
  --popover: #242148;
  --secondary: #2c2950;
  --muted: #2c2950;
  --accent: #37335f;
  --muted-foreground: #b4afd6;
}

main {
  display: flex;
  flex-direction: column;
  gap: 10px;
  max-width: 84rem;
  min-height: 100dvh;
  margin: 0 auto;
  padding: 16px clamp(8px, 2.5vw, 32px) 20px;
  outline: none;
}

main > header { display: flex; flex-wrap: nowrap; align-items: center; margin: 0 }
hgroup { display: flex; flex: 1; flex-flow: row wrap; align-items: baseline; gap: 0 18px }
hgroup > * { margin: 0 }
h1 { color: var(--player); font: italic 600 clamp(1.35rem, 3vw, 1.9rem) / 1.2 var(--font-heading) }

.player { color: var(--player) }
.jay { color: var(--jay) }
.martin { color: var(--martin) }
.finch { color: var(--finch) }

.stage { position: relative; flex: 1; min-height: var(--score-height); max-height: 40rem }

/* Notices stay above the bar and beside How it works. Those that don't fit there are scrolled to. */
.toasts, #notices {
  --notices-top: 4px;
  --notices-inset: var(--notices-top) auto auto max(8px, 50vw - 40rem);

  width: min(27rem, 100vw - 4.5rem);
  overflow: hidden auto;
  overscroll-behavior: contain;
  border-radius: var(--radius);
  font-size: 0.875rem;
  line-height: 1.25;
}

.toasts {
  --toasts-inset: var(--notices-inset);

  /* This has to override the max-height that the widget sets on the element itself. */
  max-height: calc(min(var(--above-bar), 100dvh) - var(--notices-top)) !important;
  background: var(--background);
}

/* A toast only fades in, since one that slid would give the list a scroll bar for a moment. */
.toast { width: auto; margin: 0; padding: 4px 4px 4px 12px; gap: 6px; border-color: var(--muted-foreground); animation-name: fade-in }
.toast + .toast { margin-top: 4px }
@keyframes fade-in { from { opacity: 0 } }

/* Stet's own notices, such as for a failed save, get a strip to themselves, so they hide no Undo. */
#notices { inset: var(--notices-inset); height: var(--strip-height); margin: 0; padding: 0 12px }
#notices > * { min-height: 100%; margin: 0; gap: 6px }
.toasts.below-strip { --notices-top: calc(8px + var(--strip-height)) }

/* On a phone that's held sideways, the score takes what the header, the bar and the keys leave. */
@media (max-height: 32rem) and (orientation: landscape) {
  :root {
    --score-height: max(6rem, 100dvh - 10.75rem);
    --above-bar: calc(1.75rem + 6px + var(--score-height));
    --strip-height: 1.75rem;
  }

  main { gap: 4px; padding-top: 2px }
  main > header, main > header button { height: 1.75rem; min-height: 0 }
  h1 { font-size: 1.1rem }
  hgroup > p { display: none }
  .stage { flex: none }
}
