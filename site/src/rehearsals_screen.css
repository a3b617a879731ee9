.turnout { display: flex; gap: 0.25rem; align-items: center; padding: 0.25rem 0.5rem; border-radius: var(--radius); color: inherit; text-decoration: none }
.turnout:hover { background: var(--secondary) }
.part { display: grid; width: 2rem; line-height: 1.25; text-align: center }
abbr { color: var(--primary-text); font-size: 0.7rem; font-weight: 600; text-decoration: none }
.muted b { font-weight: 400 }
