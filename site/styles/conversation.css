/* A conversation's history, and the place to write. */
.timeline { position: relative; flex: 1; min-height: 0; overflow-y: auto; outline-offset: -2px }
.lines { display: flex; flex-direction: column; justify-content: end; max-width: 52rem; min-height: 100%; margin-inline: auto; padding: 1rem }
.more { align-self: center; margin-block: .75rem }
.to-latest { position: relative }
.to-latest button { position: absolute; bottom: .75rem; left: 50%; translate: -50%; border-radius: 2rem; background: var(--card); box-shadow: 0 2px 10px #0003 }

.line { margin-inline: -.5rem; padding-inline: .5rem; border-radius: var(--radius); scroll-margin-top: 3.5rem }
.line.target { animation: point-out 2.5s }
@keyframes point-out { 0%, 50% { background: color-mix(in oklab, gold 30%, transparent) } }

.day { margin-block: 1.1rem .3rem; color: var(--muted-foreground); font-size: .78rem; font-weight: 600; letter-spacing: 0; text-align: center }
.notice { margin-block: .4rem; color: var(--muted-foreground); font-size: .85rem; text-align: center; overflow-wrap: anywhere }
.notice time { margin-inline-start: .5rem; font-size: .72rem; white-space: nowrap }
.correction { display: inline; max-width: 100%; text-align: inherit; white-space: pre-wrap }
.correction:hover span, button.mark:hover { text-decoration: underline }

.gap {
  display: grid; justify-items: center; margin-block: .6rem; padding: .9rem;
  border: 1px dashed var(--input); border-radius: var(--radius); text-align: center;
  background: repeating-linear-gradient(135deg, var(--wash) 0 8px, transparent 8px 16px);
}
.gap strong { display: flex; align-items: center; gap: .4rem; font-size: .9rem }
.gap small { color: var(--muted-foreground) }

.message { display: grid; grid-template-columns: 2.2rem minmax(0, 1fr); gap: .15rem .55rem; justify-items: start; padding-block: .65rem .15rem }
.message > * { grid-column: 2; max-width: 100% }
.message > .avatar { grid-area: 1 / 1 / 3; width: 2.2rem; height: 2.2rem; margin-top: .2rem; font-size: .8rem }
.message.continued { padding-top: .15rem }
.message.mine { justify-items: end }
.byline { display: flex; align-items: baseline; gap: .5rem; font-size: .85rem }
.byline time { flex: none; color: var(--muted-foreground); font-size: .72rem }

.bubble-row { display: flex; align-items: center; gap: .25rem }
.bubble { display: grid; gap: .4rem; min-width: 0; max-width: 34rem; padding: .5rem .8rem; border-radius: .3rem 1rem 1rem; background: var(--muted) }
.mine .bubble-row { grid-column: 1 / -1; flex-direction: row-reverse }
.mine .bubble { border-radius: 1rem .3rem 1rem 1rem; background: color-mix(in oklab, var(--primary) 20%, var(--background)) }
.message .taken-back { display: flex; align-items: center; border: 1px dashed var(--input); background: none; color: var(--muted-foreground); font-style: italic }
.words { white-space: pre-wrap; overflow-wrap: anywhere }
.message-button { flex: none; color: var(--muted-foreground) }
@media (hover: hover) {
  .message:not(:hover, :focus-within) .message-button { opacity: 0 }
}
.mark { justify-self: start; width: auto; color: var(--muted-foreground); font-size: .76rem; font-style: italic }
.mark.missed { justify-self: auto; overflow-wrap: anywhere }
.earlier time { color: var(--muted-foreground); font-size: .76rem }
.new-words { max-height: 50dvh }

.quotation {
  display: grid; justify-content: stretch; gap: 0; width: 100%; padding: .35rem .6rem;
  border-inline-start: 3px solid var(--primary); border-radius: .35rem;
  background: color-mix(in oklab, var(--background) 65%, transparent); font-size: .85rem; text-align: start;
}
.bubble .quotation { margin-top: .25rem }
.quotation strong { color: var(--primary-text) }
.quoted-words { display: -webkit-box; -webkit-box-orient: vertical; -webkit-line-clamp: 2; overflow: hidden; overflow-wrap: anywhere }
.quotation.withheld { display: flex; align-items: center; gap: .4rem; border: 1px dashed var(--input); color: var(--muted-foreground) }

.receipt { display: flex; align-items: start; gap: .25rem; width: auto; color: var(--muted-foreground); font-size: .76rem; text-align: start; white-space: normal; overflow-wrap: anywhere }
.receipt svg { flex: none; width: 1.15em; height: 1lh }
.receipt.by-all { color: var(--primary-text) }
button.receipt:hover { text-decoration: underline }

.reply-count { display: flex; align-items: center; gap: .3rem; width: auto; min-height: 1.75rem; color: var(--primary-text); font-size: .82rem; font-weight: 600 }
.reply-count:hover { text-decoration: underline }
/* The heading stays in view while the list scrolls. */
.replies[open] { display: flex; flex-direction: column; gap: .5rem; max-height: min(40rem, 85dvh) }
.replies :is(h2, p, ol, li) { margin: 0 }
.replies ol { margin-inline: -.5rem; padding: 0; overflow-y: auto; list-style: none }
.replies .match { justify-content: stretch; gap: 0; width: 100%; padding: .5rem; border-radius: var(--radius); outline-offset: -2px; text-align: start }
.replies .match:hover { background: var(--muted) }

.first-unread::before {
  content: "Unread"; display: block; margin-top: .5rem; border-bottom: 1px solid var(--primary);
  color: var(--primary-text); font-size: .75rem; font-weight: 700;
}
.unread-bar { display: flex; align-items: center; justify-content: space-between; min-height: 2.7rem; padding-inline: 1rem .4rem; border-radius: 1.4rem; background: var(--tint) }
.unread-bar .small { border-radius: 1rem; background: var(--background) }

.dock { display: flex; flex-direction: column; gap: .5rem; width: 100%; max-width: 52rem; margin-inline: auto; padding: .25rem 1rem 1rem }
.composer { display: grid; gap: .5rem; max-width: none }
.compose-row { display: flex; align-items: end; gap: .5rem }
.compose-row textarea { flex: 1; min-height: 2.8rem; max-height: 11rem; padding: .62rem 1rem; border-radius: 1.4rem; resize: none }
.compose-row button { flex: none; width: 2.8rem; height: 2.8rem; border-radius: 50% }
.quote-preview { display: flex; align-items: center; gap: .7rem; padding-inline-end: .25rem }
.quote-preview .quotation { background: var(--muted) }
.quote-warning { display: flex; align-items: center; gap: .35rem; margin-top: .25rem; font-size: inherit; font-weight: 600 }

.not-sent { display: flex; align-items: center; gap: .75rem; padding-inline: 1rem }
.not-sent .words { flex: 1; max-height: 6rem; overflow-y: auto }
.not-sent button { flex: none }

/* A message is usually saved before this would show. */
.sending { padding-inline: 1rem; color: var(--muted-foreground); font-size: .85rem; animation: not-yet .4s step-end }
@keyframes not-yet { from { height: 0; margin-bottom: -.5rem } }

.heading { display: grid; flex: 1; min-width: 0 }
.faces { display: flex }
@media (width < 64rem) { .faces { display: none } }
@media (width >= 64rem) { .faces + svg { display: none } }
.faces .avatar { width: 1.9rem; height: 1.9rem; margin-inline-start: -.2rem; outline: 2px solid var(--background); font-size: .7rem }
.members > .stack { --gap: 1.5rem; outline: 0 }
.member, .way-back { display: flex; align-items: center; justify-content: space-between; gap: .75rem }
:is(.member, .way-back) > button { flex: none }
.way-back { justify-content: center; padding: .75rem 1rem; border-radius: var(--radius); background: var(--muted) }

.match { display: grid; padding-block: .25rem; white-space: normal }
.search-note { margin: 0; padding: .5rem 1rem; color: var(--muted-foreground); font-size: .85rem }
