.choices {
  display: grid;
  grid-template-columns: minmax(22rem, 1.7fr) repeat(3, minmax(0, 1fr));
  gap: 10px;
  min-width: 0;
  margin: 6px 0 0;
  padding: 0;
  border: 0;
}

.panel { display: grid; align-items: center; gap: 6px 12px; padding: 10px 14px; border-radius: 14px; background: var(--card) }
.pace { grid-template-columns: auto minmax(0, 1fr) 6.4rem }
.amount { color: var(--muted-foreground); font-variant-numeric: tabular-nums; white-space: nowrap }
input[type="range"], select { width: 100%; min-width: 0 }

.who { display: flex; flex-wrap: wrap; align-items: center; gap: 0 8px }
.who h2 { flex: 1; margin: 0; font: italic 600 1.15rem / 1.3 var(--font-heading) }
.portrait { transition: scale 300ms }
.portrait.hanging { scale: 1 -1 }

@media (max-width: 62rem) {
  .choices { grid-template-columns: repeat(3, minmax(0, 1fr)) }
  .pace { grid-column: 1 / -1 }
}

@media (max-width: 38rem) {
  .choices { grid-template-columns: minmax(0, 1fr) }
  .follower { grid-template-columns: minmax(0, 1fr) auto }
  .who { grid-column: 1 / -1 }
}
