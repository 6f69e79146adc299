@import "stet/look";

/* The build works out the page's colors from this one. `stet doc PAGE-PARTS.look` has the other settings, and the classes. */
@palette { color: #2b4c9b; gray: warm }

:root {
  --background: light-dark(#faf7f1, #171513);
  --font-heading: "Iowan Old Style", "Palatino Linotype", Palatino, Charter, Georgia, serif;
  --font-size: 15px;
  --radius: 10px;
}

h1 { font-size: 2rem; font-weight: 500; overflow-wrap: anywhere }
h2 { font-size: 1.25rem; font-weight: 500 }
.brand { font-family: var(--font-heading); font-size: 1.1rem; font-weight: 500 }
.brand svg { color: var(--primary-text) }
.short-form { max-width: 28rem }

.sign-in { width: 100%; max-width: 24rem; margin-inline: auto }
.signed-out { visibility: hidden }
.sign-in-again { width: 26rem; border: 0; background: none; box-shadow: none }
.sign-in-again[open] { display: grid; gap: 1rem }
.sign-in-again > .row { order: -1 }
.sign-in-again::backdrop { background: var(--background) }
fieldset[name=code] { display: contents }
