/* The list of conversations, and the pane beside it. */
.frame { display: grid; grid-template: 100dvh / 21rem minmax(0, 1fr) }

.bar {
  display: flex; flex: none; align-items: center; gap: .5rem;
  height: 4rem; padding-inline: 1rem;
}

.sidebar { display: flex; flex-direction: column; border-inline-end: 1px solid var(--border); background: var(--wash) }
.sidebar > footer { padding: .5rem; border-top: 1px solid var(--border) }
.account-menu { justify-content: start; gap: .65rem; width: 100%; height: 3rem }
.account-menu > svg { margin-inline-start: auto }

.list-tools { display: grid; gap: .25rem; padding-inline: 1rem }
.summaries { position: relative; flex: 1; margin: 0; padding: .5rem; overflow-y: auto }
.summaries ul { display: grid; grid-template-columns: 100%; gap: 2px; margin: 0; padding: 0; list-style: none }
.summaries li { margin: 0 }
.list-pages { display: flex; align-items: center; justify-content: space-between; margin: 0 0 .25rem }
.list-note { padding: 2rem 1rem; color: var(--muted-foreground); text-align: center }

.summary {
  display: grid; grid-template-columns: auto minmax(0, 1fr) auto; align-items: center; gap: 0 .7rem;
  padding: .6rem; border-radius: var(--radius); color: inherit; text-decoration: none;
}
.summary:hover { background: var(--muted) }
.summary[aria-current] { background: var(--tint) }
.summary .avatar { grid-row: span 2; width: 2.6rem; height: 2.6rem; border-radius: 1.3rem 1.3rem .45rem .45rem; font-size: .9rem }
.summary.past .avatar { filter: grayscale(1) }
.summary strong { font-weight: 500 }
.summary time { color: var(--muted-foreground); font-size: .72rem }
.summary-foot { display: flex; grid-column: span 2; align-items: center; gap: .5rem }
.preview { flex: 1; color: var(--muted-foreground); font-size: .85rem }
.has-unread strong { font-weight: 700 }
.has-unread .preview { color: inherit }
.count {
  min-width: 1.25rem; padding-inline: .35rem; border-radius: 1rem;
  background: var(--primary); color: var(--primary-foreground);
  font-size: .75rem; font-weight: 600; line-height: 1.25rem; text-align: center;
}

.pane { display: flex; flex-direction: column; min-height: 0; padding: 0 }
.pane > .bar { border-bottom: 1px solid var(--border) }
.pane > .bar h1 { margin: 0; font-size: 1.1rem; line-height: 1.3 }
.pane-body { display: grid; grid-template-columns: minmax(0, 38rem); justify-content: center; gap: 1.25rem; padding: 2rem 1rem; overflow-y: auto }

@media (width >= 48rem) {
  .back { display: none }
  .pane > .bar { padding-inline-start: 1.5rem }
}

@media (width < 48rem) {
  .frame { grid-template-columns: minmax(0, 1fr) }
  .frame.at-home > main, .frame:not(.at-home) > .sidebar { display: none }
  .sidebar { border: 0 }
  .pane > .bar { gap: .25rem; padding-inline: .5rem }
}
