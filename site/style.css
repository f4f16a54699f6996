@import "stet/look";

/* The colors are those of sealing wax and writing paper. */
@palette { color: #9b2c4d; gray: warm }

:root {
  --font-size: 0.9375rem;
  --font-heading: "Iowan Old Style", "Palatino Linotype", Palatino, Georgia, "Liberation Serif", serif;
  --paper: light-dark(#fffdf8, #26211f);
  --sold: light-dark(#2c7048, #7ccb9b);
  --urgent: light-dark(#a84e00, #f3ae62);
}

h1 { font-size: 2.1rem; font-weight: 600; letter-spacing: -0.01em }
h2 { font: 600 1.4rem / 1.25 var(--font-heading) }
.brand { font-family: var(--font-heading); font-size: 1.3rem }
.stats { margin-bottom: 1.25rem }
.refusal { padding-top: 20dvh; text-align: center }
.refusal > p { max-width: none; margin-top: 1.5rem }
form.short { max-width: 26rem }

/* A table's cell with a second, quieter line. */
.two-lines { display: grid; max-width: 17rem }
.two-lines > * { overflow: hidden; text-overflow: ellipsis; white-space: nowrap }
.two-lines small { color: var(--muted-foreground) }

.sign-in { width: 100%; max-width: 24rem; margin-inline: auto }
.sign-in a:not([href]) { opacity: 0.5; text-decoration: none }
.signed-out { visibility: hidden }
.sign-in-again { width: 26rem; border: 0; background: none; box-shadow: none }
.sign-in-again[open] { display: grid; gap: 1rem }
.sign-in-again > fieldset > .row { order: -1 }
.sign-in-again::backdrop { background: var(--background) }
fieldset[name=code] { display: contents }
