@import "stet/look";

/* The colors are those of sealing wax and writing paper. */
@palette { color: #9b2c4d; gray: warm }

:root {
  --font-heading: "Iowan Old Style", "Palatino Linotype", Palatino, Georgia, "Liberation Serif", serif;
  --paper: light-dark(#fbf7f0, #26211f);
  --sold: light-dark(#2c7048, #7ccb9b);
  --urgent: light-dark(#a84e00, #f3ae62);
}

h1 { font-size: 2.1rem; font-weight: 600; letter-spacing: -0.01em }
h2 { font-size: 1.3rem; font-weight: 600 }
.brand { font-family: var(--font-heading); font-size: 1.3rem }
.brand svg { color: var(--primary-text) }
form.short { max-width: 26rem }

.sign-in { width: 100%; max-width: 24rem; margin-inline: auto }
.signed-out { visibility: hidden }
.sign-in-again { width: 26rem; border: 0; background: none; box-shadow: none }
.sign-in-again[open] { display: grid; gap: 1rem }
.sign-in-again > .row { order: -1 }
.sign-in-again::backdrop { background: var(--background) }
fieldset[name=code], fieldset[name=publisher_id] { display: contents }
