@import "stet/look";

@palette { color: #9d3657; gray: warm }

:root {
  --radius: .55rem;
  --font-size: 15px;
  --font-heading: "Iowan Old Style", "Palatino Linotype", Palatino, Georgia, "Liberation Serif", serif;
  --gold: light-dark(#c2922e, #d9b25f);
  --hush: light-dark(#5b4396, #c5b3f2);
  --hush-tint: light-dark(#f1edfb, #2c2540);
  --blush: linear-gradient(135deg, light-dark(#fdeef1, #33202a), light-dark(#fdf5e8, #2b241c));
}

h1 { font-size: 2.2rem; font-weight: 500 }
h2 { font: 500 1.55rem var(--font-heading) }
h3 { font: 600 1.3rem var(--font-heading) }
h1, h2, h3, p { overflow-wrap: anywhere }
.brand { font: 500 1.2rem var(--font-heading); color: var(--primary-text) }
.account { display: flex; gap: .5rem; align-items: center; color: inherit; text-decoration: none }
.reading { max-width: 48rem }

/* Violet always marks what has to be kept from someone. */
.secret { padding: .6rem .75rem; border-radius: calc(var(--radius) * .7); background: var(--hush-tint) }
.secret strong { color: var(--hush) }

.sign-in { width: 100%; max-width: 24rem; margin-inline: auto }
.signed-out { visibility: hidden }
.sign-in-again { width: 26rem; border: 0; background: none; box-shadow: none }
.sign-in-again[open] { display: grid; gap: 1rem }
.sign-in-again > .row { order: -1 }
.sign-in-again::backdrop { background: var(--background) }
fieldset[name=code] { display: contents }

@media print {
  .not-printed, .shell > header { display: none }
}
