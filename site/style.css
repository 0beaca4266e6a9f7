@import "stet/look";

/* Bottle green on warm paper, with brass kept for the key. */
@palette { color: #2f5d48; gray: warm }

:root {
  --font-size: 16px;
  --font-heading: "Iowan Old Style", "Palatino Linotype", Palatino, Charter, Georgia, serif;
  --brass: light-dark(#946409, #e5b95a);
  --brass-wash: light-dark(#faf0d7, #372c14);
}

.brand { font-family: var(--font-heading) }
.brand svg { color: var(--brass) }
.own-account { color: inherit; text-decoration: none; flex-wrap: nowrap }

.emblem {
  display: grid; place-items: center; flex: none; width: 3.5rem; height: 3.5rem;
  border-radius: 50%; background: var(--brass); color: var(--background);
}
.emblem svg { width: 1.75rem; height: 1.75rem }

.doorstep { padding-top: 10vh }
.sign-in { width: 100%; max-width: 24rem; margin-inline: auto }
.signed-out { visibility: hidden }
.sign-in-again { width: 26rem; border: 0; background: none; box-shadow: none }
.sign-in-again[open] { display: grid; gap: 1rem }
.sign-in-again > .row { order: -1 }
.sign-in-again::backdrop { background: var(--background) }
