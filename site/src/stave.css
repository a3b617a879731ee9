.standings { container-type: inline-size; margin: 0; padding: 0; list-style: none }
li {
  display: grid;
  grid-template-columns: 12rem 1fr 9.5rem;
  gap: 0.25rem 1rem;
  align-items: center;
  padding-block: 0.5rem;
}
small { display: block; color: var(--muted-foreground) }
.verdict { display: flex; gap: 0.6rem; align-items: center; justify-content: space-between }
.tally { font-weight: 600; font-variant-numeric: tabular-nums; white-space: nowrap }

@container (width < 38rem) {
  li { grid-template-columns: 1fr auto }
  .stave { grid-area: 2 / 1 / 3 / 3 }
}

/* The five lines repeat for each row of notes, so a long season wraps as printed music does. */
.stave {
  --ink: color-mix(in srgb, var(--foreground) 20%, transparent);
  display: flex;
  flex-wrap: wrap;
  min-height: 56px;
  background: linear-gradient(
    transparent 8px, var(--ink) 8px 9px, transparent 9px 14px, var(--ink) 14px 15px,
    transparent 15px 20px, var(--ink) 20px 21px, transparent 21px 26px, var(--ink) 26px 27px,
    transparent 27px 32px, var(--ink) 32px 33px, transparent 33px
  ) 0 0 / 100% 56px;
}
.resting { opacity: 0.45 }
.beat {
  width: 42px;
  height: 56px;
  color: var(--muted-foreground);
  font-size: 11px;
  line-height: 12px;
  text-align: center;
  white-space: nowrap;
}
.timed { width: auto; padding-inline: 6px }

svg { display: block; width: 20px; height: 40px; margin-inline: auto; fill: var(--card); stroke: currentColor; stroke-width: 1.6; stroke-linecap: round }
.sung { color: var(--foreground); fill: currentColor }
.coming { color: var(--foreground) }
.makeup { color: var(--success-mark); fill: currentColor }
.away { color: var(--destructive); stroke-width: 2.2 }
.wanted { color: var(--destructive); stroke-dasharray: 1 3 }

.legend { display: flex; flex-wrap: wrap; gap: 0 1rem; color: var(--muted-foreground); font-size: 0.8rem }
.legend span { display: flex; align-items: center; gap: 0.2rem }
.legend svg { width: 13px; height: 26px }
