@import "stet/look";

/* Bottle green on warm paper, with brass kept for the key. */
@palette { color: #2f5d48; gray: warm }

:root {
  --font-size: 16px;
  --font-heading: "Iowan Old Style", "Palatino Linotype", Palatino, Charter, Georgia, serif;
  --brass: light-dark(#a9740e, #e5b95a);
  --brass-text: light-dark(#6f4a03, #f0cf86);
  --brass-wash: light-dark(#faf0d7, #372c14);
}

.brand { min-width: 0; font-family: var(--font-heading) }
.brand span, .own-account .wide-only { overflow: hidden; white-space: nowrap; text-overflow: ellipsis }
.own-account .wide-only { max-width: 12rem }
@media (max-width: 72rem) { .own-account .wide-only { display: none } }
@media (48rem < width <= 60rem) { .shell > header nav svg { display: none } }
.own-account { color: inherit; text-decoration: none; flex-wrap: nowrap }

.emblem {
  display: grid; place-items: center; flex: none; width: 3.5rem; height: 3.5rem;
  border-radius: 50%; background: var(--brass); color: var(--background);
}
.emblem svg { width: 1.75rem; height: 1.75rem }

/* Pieces that several screens use. */
.cards { display: grid; grid-template-columns: repeat(auto-fill, minmax(min(19rem, 100%), 1fr)); gap: 1rem; padding: 0; list-style: none }
.cards > li { display: flex; flex-direction: column; margin: 0 }
.cards .tick { margin-top: auto; padding-top: .75rem; border-top: 1px solid var(--border) }
.cards h2 a { color: inherit; text-decoration: none }
.cards h2 a:hover { text-decoration: underline }
.sheet, .away { max-width: 36rem }
.fields { display: grid; grid-template-columns: repeat(auto-fit, minmax(8.5rem, 1fr)); gap: 1rem }
.dated { display: flex; gap: 1rem; align-items: start }
.dated :is(h2, h3, .muted) { margin: 0 }
.dated > div { flex: 1; min-width: 0; overflow-wrap: anywhere }
.leaf {
  display: grid; flex: none; width: 3.25rem; overflow: hidden; text-align: center; line-height: 1.25;
  border: 1px solid var(--border); border-radius: .5rem; background: var(--card);
}
.leaf small { font-size: .7rem; color: var(--muted-foreground); padding-bottom: .15rem }
.leaf small:first-child { padding: .1rem; background: var(--primary); color: var(--primary-foreground) }
.leaf b { font: 600 1.3rem/1.25 var(--font-heading) }
.people { display: flex; flex-wrap: wrap; gap: .4rem .9rem }
.person { display: inline-flex; align-items: center; gap: .4rem }
.person .avatar { width: 1.6rem; height: 1.6rem; font-size: .65rem }
.list > li { column-gap: .75rem }
.regulars > * { margin-block: 0 }
.regulars { display: grid; gap: .6rem; align-content: start }
.off .leaf, .off p { opacity: .6 }

.phone { display: inline-flex; align-items: center; gap: .3rem; white-space: nowrap }

.holder {
  display: flex; flex-wrap: wrap; align-items: center; gap: 1rem; padding: 1.25rem;
  border-radius: 1rem; background: var(--brass-wash);
}
.holder > .emblem + div { flex: 1; min-width: 0 }
.holder h2 { font: 600 1.5rem/1.25 var(--font-heading) }
.holder h2 + p { display: flex; flex-wrap: wrap; gap: 0 1rem; margin-top: .2rem }
.announcement {
  display: flex; flex-wrap: wrap; align-items: center; gap: .5rem; width: 100%;
  padding-top: 1rem; border-top: 1px dashed var(--brass);
}
.announcement p { flex: 1 1 16rem; max-width: none; margin: 0; font-weight: 600 }
.announcement .invitee { flex-basis: 100%; font-weight: 400 }

.halves { display: grid; grid-template-columns: repeat(auto-fit, minmax(min(22rem, 100%), 1fr)); gap: 2.5rem; align-items: start }
.flow > :not(header, h1) + :is(.halves, .away) { margin-top: 2rem }
.halves > section > h2 { margin-bottom: 1rem }
.halves > .stack > h2 { margin-bottom: 0 }
.halves :is(label, textarea) { max-width: none }
.flow p.empty { max-width: none; padding: 1.75rem 1rem; border: 1px dashed var(--border); border-radius: .75rem }
.flow td.wraps { white-space: normal }
.dates :is(.badge, button) { max-width: 100%; white-space: normal }
.badge.brass { background: var(--brass-wash); color: var(--brass-text) }

.duties { display: grid; gap: .75rem; padding: 0; list-style: none }
.duties > li { margin: 0; padding: 1rem }
.duties h3 { font-size: 1.1rem }
.duties .row { margin-top: .75rem }
.duties .row:empty { display: none }
.troubled { border-color: var(--destructive) }
.note { margin-top: .5rem; color: var(--destructive) }

.journey { padding: 0; list-style: none }
.journey > li { position: relative; display: flex; gap: .9rem; margin: 0; padding-bottom: 1.4rem; overflow-wrap: anywhere }
.journey > li:last-child { padding-bottom: 0 }
.journey > li:not(:last-child)::before {
  content: ""; position: absolute; inset-block: 2.25rem 0; inset-inline-start: calc(1.125rem - 1.5px);
  border-inline-start: 3px solid var(--brass);
}
.journey > .broken:not(:last-child)::before { border-inline-start: 3px dotted var(--muted-foreground) }
.journey p { margin: 0; display: flex; flex-wrap: wrap; align-items: center; gap: .1rem .6rem }
.journey :is(.invitee, button) { margin-top: .4rem }
.journey small { display: block; color: var(--muted-foreground); font-size: .875rem }
.stop {
  display: grid; place-items: center; flex: none; width: 2.25rem; height: 2.25rem;
  border: 3px solid var(--brass); border-radius: 50%; background: var(--background); color: var(--brass);
}
.broken .stop { border-color: var(--muted-foreground); color: var(--muted-foreground) }
.journey .stop.museum { border: 0; border-radius: .6rem; background: var(--primary); color: var(--primary-foreground) }
.journey .stop.flagged { background: var(--destructive); color: var(--background) }

.wide-form { max-width: none }
.guides { display: grid; grid-template-columns: repeat(auto-fill, minmax(min(14rem, 100%), 1fr)); gap: .5rem }
.guide {
  display: flex; align-items: center; gap: .6rem; padding: .5rem .75rem; cursor: pointer;
  border: 1px solid var(--border); border-radius: .6rem; background: var(--card);
}
.guide:has(:checked) { border-color: var(--primary); box-shadow: 0 0 0 1px var(--primary) }
.guide small { display: block; color: var(--primary-text) }
.guide.by-trip { background: var(--brass-wash) }
.guide.by-trip small { color: var(--brass-text); font-weight: 600 }
.guide.refused:not(:has(:checked)) { background: none; border-style: dashed }
.guide.refused :is(b, small) { color: var(--muted-foreground); font-weight: 400 }
.guide.refused .avatar { filter: grayscale(1) }
.outcome .note { margin: 0 }
.trip { display: grid; gap: .75rem; min-width: 0 }
.trip .fields { grid-template-columns: repeat(auto-fit, minmax(8rem, 1fr)); gap: .75rem }
.trip legend { font-weight: 600 }
.outcome:has(.trip) > .note { color: var(--muted-foreground) }
.trip label { max-width: none }
.dropped { color: var(--muted-foreground); font-size: .875rem }

.undo > p { margin-block: 0 }
.facts { display: grid; grid-template-columns: auto 1fr; gap: .75rem 1.5rem; align-items: baseline }
.facts dt { color: var(--muted-foreground) }
.facts dd { margin: 0; white-space: pre-line; overflow-wrap: anywhere }

.trouble { display: grid; grid-template-columns: repeat(auto-fit, minmax(min(22rem, 100%), 1fr)); gap: 1rem }
.trouble:has(.rescue) { align-items: start }
.trouble:empty { display: none }
.trouble p { margin-bottom: 0 }
.repair, .rescue { align-content: start; border-radius: 1rem }
.flags {
  display: grid; gap: .5rem; align-content: start; padding: 1.25rem; border-radius: 1rem;
  background: color-mix(in oklab, var(--destructive) 9%, var(--background));
}
.flags h2 { display: flex; align-items: center; gap: .5rem; color: var(--destructive) }
.flags ul { margin-top: .25rem }
.flags + h2 { margin-top: 1.5rem }

.first-steps { display: grid; gap: .6rem; padding: 0; list-style: none }
.first-steps li { display: flex; align-items: center; gap: .6rem; margin: 0 }
.first-steps .done a { color: var(--muted-foreground); text-decoration: line-through }

.doorstep { margin-block: 10vh }
.sign-in { width: 100%; max-width: 24rem; margin-inline: auto }
.signed-out { visibility: hidden }
.sign-in-again { width: 26rem; border: 0; background: none; box-shadow: none }
.sign-in-again[open] { display: grid; gap: 1rem }
.sign-in-again > .row { order: -1 }
.sign-in-again::backdrop { background: var(--background) }
