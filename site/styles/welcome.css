/* Signing in, and the screen that shows until a conversation is opened. */
.welcome {
  display: flex; flex-wrap: wrap; place-content: center; align-items: center; gap: 2rem 5rem;
  min-height: 100dvh; padding: 2rem 1.25rem;
  background: linear-gradient(160deg, var(--tint), var(--background) 70%);
}
.welcome > section { display: grid; gap: 1.5rem; max-width: 26rem }
.welcome h1 { font-size: clamp(1.7rem, 4vw, 2.5rem); line-height: 1.1 }

.home { display: grid; grid-template-columns: minmax(0, 26rem); place-content: center; justify-items: start; gap: 1.75rem; min-height: 100dvh; padding: 1.5rem }

.promises { display: grid; gap: 1rem; margin: 0; padding: 0; list-style: none }
.promises li { display: flex; gap: .9rem; color: var(--muted-foreground) }
.promises strong { display: block; color: var(--foreground) }
.promises svg { flex: none; width: 2.5rem; height: 2.5rem; padding: .6rem; border-radius: var(--radius); background: var(--tint); color: var(--primary-text) }

.sign-in { width: 100%; max-width: 24rem }
.signed-out { visibility: hidden }
.sign-in-again { width: 26rem; border: 0; background: none; box-shadow: none }
.sign-in-again[open] { display: grid; gap: 1rem }
.sign-in-again > .row { order: -1 }
.sign-in-again::backdrop { background: var(--background) }
fieldset[name=code] { display: contents }
