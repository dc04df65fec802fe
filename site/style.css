@import "stet/look";
@import "./styles/conversation.css";
@import "./styles/frame.css";
@import "./styles/welcome.css";

@palette { color: #4f55c9 }

:root {
  --radius: 10px;
  --font-size: 15px;
  --tint: color-mix(in oklab, var(--primary) 12%, var(--background));
  --wash: color-mix(in oklab, var(--primary) 4%, var(--background));
}

.toasts { --toasts-inset: 4.5rem 1rem auto auto }
:where(.message, .dock, .promises, .pane-body) :where(p) { margin: 0 }
/* A name may end with an address, which mustn't be cut off. */
.byline strong, .quotation, .person-text, .match, .way-back p, dialog :is(h2, p) { overflow-wrap: anywhere }
.clipped { min-width: 0; overflow: hidden; text-overflow: ellipsis; white-space: nowrap }

.wordmark {
  display: flex; align-items: center; gap: .5rem;
  color: var(--foreground); font-size: 1.2rem; font-weight: 700; letter-spacing: -.02em; text-decoration: none;
}
.wordmark svg {
  width: 2rem; height: 2rem; padding: .45rem .4rem .35rem;
  border-radius: 1rem 1rem .3rem .3rem; background: var(--primary); color: var(--primary-foreground);
}

.person { display: flex; align-items: center; gap: .65rem; min-width: 0 }
[role=option] .person { padding-block: .3rem }
.person-text { display: grid; line-height: 1.3 }
.picker { display: grid; gap: .4rem }
.roster { display: grid; grid-template-columns: 100%; gap: .6rem }
.roster h3 { margin: 0; color: var(--muted-foreground); font-size: .8rem }
