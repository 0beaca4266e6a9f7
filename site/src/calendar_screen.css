.month {
  display: grid; grid-template-columns: repeat(7, minmax(0, 1fr)); gap: 1px; padding: 0; overflow: hidden;
  list-style: none; border: 1px solid var(--border); border-radius: .75rem; background: var(--border);
}
.month > li { position: relative; display: flex; flex-direction: column; min-height: 7.5rem; margin: 0; background: var(--card) }
.month > .past, .month > .outside { background: var(--background) }
.month h2 { padding: .4rem .5rem .2rem; font: 400 .8rem/1.6 var(--font-sans); color: var(--muted-foreground) }
.month > li:not(.outside) h2 b { color: var(--foreground) }
.month > li[aria-current] h2 b { padding: .2rem .5rem; border-radius: 1rem; background: var(--primary); color: var(--primary-foreground) }

.book { position: absolute; inset: .2rem .2rem auto auto; display: grid; padding: .3rem; border-radius: .4rem; opacity: 0 }
li:hover .book, .book:focus-visible { opacity: 1; background: var(--muted) }

.entries { display: grid; flex: 1; gap: .2rem; align-content: start; padding: 0 .3rem .4rem }
.entry { padding: .2rem .4rem; border-radius: .35rem; font-size: .8rem; line-height: 1.3; text-decoration: none; overflow-wrap: anywhere }
a.entry:hover { text-decoration: underline }
.entry small { display: block; font-size: .75rem; color: inherit }
.visit { background: var(--primary); color: var(--primary-foreground) }
.handover { border: 1px solid var(--brass); color: var(--brass-text) }
.visit.wrong { background: var(--destructive); color: var(--background) }
.handover.wrong { border: 1px dashed var(--destructive); color: var(--destructive) }
.quiet { padding-block: 0; font-size: .75rem; color: var(--muted-foreground) }

.keeper {
  display: flex; align-items: center; gap: .3rem; height: 1.4rem; margin: 0 -1px .3rem 0; padding-inline: .5rem;
  font-size: .75rem; font-weight: 600; white-space: nowrap; color: var(--brass-text);
}
.keeper span { overflow: hidden; text-overflow: ellipsis }
.keeper.begins { margin-inline-start: .3rem; border-radius: 1rem 0 0 1rem }
.had { background: color-mix(in oklab, var(--brass) 28%, var(--brass-wash)) }
.planned { background: var(--brass-wash) }
.unsure { color: var(--foreground); background: repeating-linear-gradient(135deg, var(--muted) 0 6px, transparent 6px 12px) }

/* On a phone the month is a list of the days that have something on. */
@media (max-width: 48rem) {
  .month { grid-template-columns: minmax(0, 1fr) }
  .month > li { flex-direction: row; min-height: 0; padding: .5rem .25rem }
  .month > .bare:not([aria-current]), .month > .outside, .keeper, .book { display: none }
  .month h2 { flex: none; width: 5rem; font-size: .9rem; padding-block: 0 }
  .entries { padding-bottom: 0; align-content: center }
  .entry, .entry small { font-size: .9rem }
}
