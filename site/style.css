@import "stet/look";

/* The build works out the page's colors from this one. It's far from red, which means "short". */
@palette { color: #45409a; gray: warm }

:root {
  --font-heading: "Iowan Old Style", "Palatino Linotype", Palatino, Charter, Georgia, serif;
  --font-size: 15px;
  --radius: 10px;
}

h1 { font-size: 2rem }
h2 { font-family: var(--font-heading); font-size: 1.35rem }
h1, h2, h3 { overflow-wrap: anywhere }
.piece-title { font-family: var(--font-heading); font-size: 1.08rem; font-weight: 600 }
.brand { font-family: var(--font-heading); font-size: 1.1rem; line-height: 1.15; white-space: normal }

/* Signing in */
.sign-in { width: 100%; max-width: 26rem; margin-inline: auto }
:not(dialog) > .sign-in { width: calc(100% - 2rem); margin-block: 12vh 2rem }
.sign-in h1 { font-size: 1.6rem }
.sign-in > svg { width: 2rem; height: 2rem; color: var(--primary-text) }
.signed-out { visibility: hidden }
.sign-in-again { width: 28rem; border: 0; background: none; box-shadow: none }
.sign-in-again[open] { display: grid; gap: 1rem }
.sign-in-again > .row { order: -1 }
.sign-in-again::backdrop { background: var(--background) }
fieldset[name=code] { display: contents }

/* Forms */
.form-dialog { width: 34rem }
.form-dialog > h2 { margin-block-end: 1rem }
.boxes { --gap: 0.5rem 1.25rem }
.short-fields { --column-width: 8rem; --gap: 0.75rem }

/* Lists */
.list > li { column-gap: 0.9rem; align-items: center }
.list small { white-space: normal }
/* A badge with a piece's title in it wraps, since that may have its concert's too. */
.titled { height: auto; max-width: 100%; white-space: normal; overflow-wrap: anywhere }
.after-name { margin-inline-start: 0.4rem }
.grow { flex: 1 1 12rem; min-width: 0 }
.canceled strong, .canceled .program { color: var(--muted-foreground); text-decoration: line-through }

/* A table with a column for each piece wraps their titles, so that more of them fit. */
.by-piece th, .by-piece th * { height: auto; white-space: normal; vertical-align: bottom }
.by-piece th { padding-block: 0.4rem; line-height: 1.25 }

/* Choosing dates, beside a preview that stays in view */
.halves { display: grid; grid-template-columns: minmax(0, 1fr); max-width: none; gap: 2rem; align-items: start }
.choices { display: grid; gap: 0.5rem }
.choice {
  display: flex;
  gap: 0.8rem;
  align-items: center;
  width: auto;
  padding: 0.6rem 0.8rem;
  border: 1px solid var(--border);
  border-radius: var(--radius);
  background: var(--card);
  cursor: pointer;
}
.choice:hover { background: var(--muted) }
.choice:has(:disabled) { background: var(--muted); color: var(--muted-foreground); cursor: default }
.choice:has(:checked) { border-color: var(--ring); background: var(--selected) }

/* Requests */
a.choice { color: inherit; text-decoration: none }
.done > svg { color: var(--success) }
.request { flex-wrap: wrap }
.request, .request .row { min-width: 0; max-width: 100% }
.request .row { flex-wrap: wrap }
.excerpt { display: block; overflow: hidden; text-overflow: ellipsis; white-space: nowrap }
.written { white-space: pre-wrap; overflow-wrap: anywhere }
/* The buttons keep their width, so they go below the words when there is no room beside them. */
.actions { --gap: 0.25rem; flex: none; max-width: 100% }
.repair { max-width: 38rem; margin-block-start: 1.5rem }
.case { display: grid; grid-template-columns: minmax(0, 1fr); max-width: none; gap: 2rem; align-items: start }
.reason { margin: 0 0 0.5rem; padding: 1rem 1.25rem; border-radius: var(--radius); background: var(--secondary) }
.reason p { font: italic 1.15rem/1.45 var(--font-heading); white-space: pre-wrap; overflow-wrap: anywhere }
.reason figcaption { display: flex; gap: 0.4rem; align-items: center; margin-top: 0.5rem; color: var(--muted-foreground); font-size: 0.8rem }

@media (width >= 75rem) {
  .halves { grid-template-columns: 1fr 1fr }
  .case { grid-template-columns: 1fr 26rem }
  .in-view { position: sticky; top: 1rem }
}
