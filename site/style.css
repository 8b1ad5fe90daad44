@import "stet/look";

/* Pine green and ink on warm paper, with a seal's red for the one correction. */
@palette { color: #2f6b55; gray: warm }

:root {
  --font-size: 16px;
  --radius: 10px;
  --font-heading: "Iowan Old Style", Palatino, Georgia, "Noto Serif TC", "Songti TC", "Liberation Serif", serif;
  --background: light-dark(#faf7f0, #171613);
  --seal: light-dark(#a93a26, #f0927e);
  --seal-wash: light-dark(#f9e9e2, #38211c);
  --pine-wash: light-dark(#e8f0e9, #1d2b25);
}

h1 { font-size: 2rem; font-weight: 500 }
h2 { font-size: 1.3rem; font-weight: 500 }

.eyebrow {
  font: 600 0.78rem/1.4 var(--font-sans);
  letter-spacing: 0.08em;
  text-transform: uppercase;
  color: var(--muted-foreground);
}

.guidance { white-space: pre-line; overflow-wrap: anywhere }
.back { display: inline-flex; align-items: center; gap: 0.4rem; justify-self: start; text-decoration: none }
.areas { display: grid; gap: 2rem 3rem; grid-template-columns: repeat(auto-fill, minmax(min(18rem, 100%), 1fr)) }

/* Signing in */
.sign-in { width: 100%; max-width: 24rem; margin-inline: auto }
.signed-out { visibility: hidden }
.sign-in-again { width: 26rem; border: 0; background: none; box-shadow: none }
.sign-in-again[open] { display: grid; gap: 1rem }
.sign-in-again > .row { order: -1 }
.sign-in-again::backdrop { background: var(--background) }
fieldset[name=code] { display: contents }
