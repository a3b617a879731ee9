.date-tile {
  display: grid;
  flex: none;
  width: 3rem;
  overflow: hidden;
  border: 1px solid var(--border);
  border-radius: 8px;
  background: var(--card);
  text-align: center;
}
.date-tile span {
  background: var(--selected);
  color: var(--primary-text);
  font-size: 0.68rem;
  font-weight: 600;
  letter-spacing: 0.06em;
  line-height: 1.1rem;
  text-transform: uppercase;
}
.date-tile b { font: 600 1.3rem/1.9rem var(--font-heading) }
.program { display: block; font-family: var(--font-heading); font-style: italic; font-size: 1rem; font-weight: 400 }
