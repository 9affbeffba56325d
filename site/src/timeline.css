.scroller { overflow-x: auto; padding-block: 1rem .25rem }
.chart { --names: 8rem; --labels: 4rem }
.ruler { position: relative; height: 1.5rem; margin-inline-start: calc(var(--names) + var(--labels)) }
.ruler small { position: absolute; white-space: nowrap }
small { color: var(--muted-foreground) }

.people { display: grid; grid-template-columns: var(--names) 1fr; align-items: center; padding-block: .6rem; border-top: 1px solid var(--border) }
.names { padding-inline-end: .5rem; overflow-wrap: anywhere }
.lanes { display: grid; gap: .3rem }
.lane { display: grid; grid-template-columns: var(--labels) 1fr; align-items: center }
.track { position: relative; height: 2.6rem; background-image: linear-gradient(to right, var(--border) 1px, transparent 1px) }
.track > * { position: absolute; inset-block: 0 }

.bar {
  display: grid;
  align-items: center;
  overflow: hidden;
  border: 1px solid color-mix(in srgb, var(--primary) 35%, var(--card));
  border-radius: .4rem;
  background: color-mix(in srgb, var(--primary) 12%, var(--card));
  color: inherit;
  font-size: .75rem;
  line-height: 1.15;
  text-decoration: none;
}
.bar > span { max-height: 2.3em; padding-inline: .35rem; overflow: hidden; text-overflow: ellipsis; overflow-wrap: normal }
.real .hushed { border-color: var(--hush); background: var(--hush); color: var(--card) }
.pretend .hushed { border: 1px dashed var(--hush); background: var(--hush-tint); color: var(--hush) }
.lead-in { background: repeating-linear-gradient(135deg, var(--hush) 0 1px, var(--hush-tint) 1px 6px) }
.troubled { outline: 2px solid light-dark(#c2700a, #f0b254); outline-offset: -1px }

/* Bars that clash lie over each other, so they have to be seen through. */
.bar.troubled { opacity: .8 }

.legend { gap: .5rem 1.5rem; color: var(--muted-foreground) }
.legend i { display: inline-block; width: 1.4rem; height: .9rem; margin-inline-end: .4rem; border-radius: .2rem; vertical-align: -.1rem }

@media (max-width: 40rem) {
  .chart { --names: 0rem }
  .people { grid-template-columns: 1fr; gap: .3rem }
  .names { position: sticky; left: 0; justify-self: start; max-width: 75vw }
}
