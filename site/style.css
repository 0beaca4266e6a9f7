@import "stet/look";

/* Bottle green on warm paper, with brass kept for the key. */
@palette { color: #2f5d48; gray: warm }

:root {
  --font-size: 16px;
  --font-heading: "Iowan Old Style", "Palatino Linotype", Palatino, Charter, Georgia, serif;
  --brass: light-dark(#946409, #e5b95a);
  --brass-wash: light-dark(#faf0d7, #372c14);
}

.brand { font-family: var(--font-heading) }
.own-account { color: inherit; text-decoration: none; flex-wrap: nowrap }

.emblem {
  display: grid; place-items: center; flex: none; width: 3.5rem; height: 3.5rem;
  border-radius: 50%; background: var(--brass); color: var(--background);
}
.emblem svg { width: 1.75rem; height: 1.75rem }

/* Pieces that several screens use. */
.cards { display: grid; grid-template-columns: repeat(auto-fill, minmax(min(19rem, 100%), 1fr)); gap: 1rem; padding: 0; list-style: none }
.cards > li { align-content: start; margin: 0 }
.cards h2 a { color: inherit; text-decoration: none }
.cards h2 a:hover { text-decoration: underline }
.sheet { max-width: 36rem }
.fields { display: grid; grid-template-columns: repeat(auto-fit, minmax(8.5rem, 1fr)); gap: 1rem }
.dated { display: flex; gap: 1rem; align-items: start }
.dated > div { flex: 1; min-width: 0; overflow-wrap: anywhere }
.leaf {
  display: grid; flex: none; width: 3.25rem; overflow: hidden; text-align: center; line-height: 1.25;
  border: 1px solid var(--border); border-radius: .5rem; background: var(--card);
}
.leaf small { font-size: .7rem; color: var(--muted-foreground); padding-bottom: .15rem }
.leaf small:first-child { padding: .1rem; background: var(--primary); color: var(--primary-foreground) }
.leaf b { font: 600 1.3rem/1.25 var(--font-heading) }
.people { display: flex; flex-wrap: wrap; gap: .4rem .9rem }
.person { display: inline-flex; align-items: center; gap: .4rem }
.person .avatar { width: 1.6rem; height: 1.6rem; font-size: .65rem }
.regulars { display: grid; gap: .6rem; align-content: start }
.off .leaf, .off p { opacity: .6 }

.phone { display: inline-flex; align-items: center; gap: .3rem; white-space: nowrap }

.holder {
  display: flex; flex-wrap: wrap; align-items: center; gap: 1rem; padding: 1.25rem;
  border-radius: 1rem; background: var(--brass-wash);
}
.holder > .emblem + div { flex: 1; min-width: 0 }
.holder h2 { font: 600 1.5rem/1.25 var(--font-heading) }
.holder h2 + p { display: flex; flex-wrap: wrap; gap: 0 1rem; margin-top: .2rem }
.announcement {
  display: flex; flex-wrap: wrap; align-items: center; gap: .5rem; width: 100%;
  padding-top: 1rem; border-top: 1px dashed var(--brass);
}
.announcement p { flex: 1 1 16rem; font-weight: 600 }

.doorstep { padding-top: 10vh }
.sign-in { width: 100%; max-width: 24rem; margin-inline: auto }
.signed-out { visibility: hidden }
.sign-in-again { width: 26rem; border: 0; background: none; box-shadow: none }
.sign-in-again[open] { display: grid; gap: 1rem }
.sign-in-again > .row { order: -1 }
.sign-in-again::backdrop { background: var(--background) }
