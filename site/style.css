@import "stet/look";

/* The build works out the page's colors from this one (`stet doc PAGE-PARTS.look`). */
@palette { color: #2b4c9b; gray: warm }

:root {
  --background: light-dark(#faf7f1, #171513);
  --font-heading: "Iowan Old Style", "Palatino Linotype", Palatino, Charter, Georgia, serif;
  --font-size: 15px;
  --radius: 10px;
}

h1 { font-size: 2rem; font-weight: 500; overflow-wrap: anywhere }
h2, h3 { font-family: var(--font-heading); font-size: 1.35rem; font-weight: 500 }
.brand { font-family: var(--font-heading); font-size: 1.1rem; font-weight: 500; line-height: 1.1 }
.stats dd { font-size: 1.6rem; font-weight: 500 }
.flow > section { border-top: 1px solid var(--border) }
.input > select { flex: none; width: 3.6rem }
.input > .link { margin-inline-end: .5rem }
.short-form { max-width: 28rem }
.field-pair { display: grid; grid-template-columns: repeat(2, minmax(0, 1fr)); gap: 1rem; align-items: start }
.as-typed { white-space: pre-line; overflow-wrap: anywhere }
.next-tests small { white-space: normal }
.tile-buttons > button { margin-inline: 0 }

.with-aside { display: grid; gap: 1.25rem; grid-template-columns: minmax(0, 1fr) }
@media (min-width: 56rem) { .with-aside { grid-template-columns: minmax(0, 1fr) 18rem } }

/* Each glaze has a ground, and its crystals run from one color at cool holds to another at hot. */
.glaze-cobalt { --ground: #14285a; --cool: #2f5fc4; --hot: #b9d7fa }
.glaze-copper { --ground: #15463f; --cool: #2f9478; --hot: #cdeed6 }
.glaze-nickel { --ground: #80500f; --cool: #28609f; --hot: #b4dcf0 }
.glaze-iron { --ground: #452611; --cool: #b0702a; --hot: #f7dfa0 }
.glaze-manganese { --ground: #40203a; --cool: #a05a86; --hot: #f3d3dc }
.glaze-plain { --ground: #5c5a52; --cool: #b8b3a2; --hot: #fffdf5 }

.swatch {
  padding-block: .75rem 1.25rem;
  color: var(--hot);
  background: radial-gradient(at 30% 0, #fff3, transparent 70%), var(--ground);
}

/* A card in a gallery has a picture and a caption, and its heading's link covers both. */
.gallery {
  display: grid;
  grid-template-columns: repeat(auto-fill, minmax(min(var(--card-width, 18rem), 100%), 1fr));
  gap: 1.25rem;
  padding: 0;
  list-style: none;
}
.gallery.plans { --card-width: 15rem; --label-size: 9px }
.gallery h3 { font-size: 1.2rem }
.gallery > .card { position: relative; margin: 0; padding: 0; overflow: hidden }
.gallery > .card:is(:hover, :focus-within) { border-color: var(--ring) }
.gallery .caption { display: grid; gap: .2rem; padding: .9rem 1rem 1rem; overflow-wrap: anywhere }
.gallery .caption > * { margin: 0 }
.gallery a { color: inherit; text-decoration: none }
.gallery a::after { content: ""; position: absolute; inset: 0 }

/* The crystal stays in view beside a plan's holds. src/hold_labels.stet counts on the chart's height,
   and on its width on a phone, so change its figures along with this height or the paddings. */
.plan-layout {
  --chart-height: 11rem;
  display: grid;
  grid-template-columns: minmax(0, 1fr);
  gap: 1.25rem;
  align-items: start;
}
@media (min-width: 60rem) {
  .plan-layout { grid-template-columns: minmax(0, 4fr) minmax(0, 5fr) }
  .plan-layout:has(.hold-table) { grid-template-columns: minmax(0, 4fr) minmax(36rem, 5fr) }
  .plan-layout > :is(.prediction, .preview) { order: -1; position: sticky; top: 4.5rem }
}
form:has(.plan-layout) { max-width: none }

/* The page scrolls to a form's message, and this form's end is far from its holds. So the message
   comes to the reader instead, and gives way while Keep mine and Use theirs are offered. */
.plan-layout ~ .form-error { position: sticky; bottom: 4.5rem; pointer-events: none }
.plan-layout:has(.field-error button) ~ .form-error { opacity: 0 }
.plan-layout footer { display: flex; justify-content: end; gap: .5rem }
.preview { transition: opacity .2s }
.preview.stale { opacity: .35 }
.prediction { margin: 0; padding: 0; overflow: hidden }
.prediction figcaption { margin: 0; padding: 1rem 1.25rem 1.25rem; font-size: inherit }
.prediction .headline {
  display: flex;
  flex-wrap: wrap;
  align-items: baseline;
  gap: 0 1rem;
  margin-bottom: .25rem;
  color: var(--foreground);
}
.prediction h2 { font-size: 1.75rem }
.prediction :is(h2, p) { margin: 0 }
.evidence { font-size: .8rem; white-space: normal }
.evidence > span, .hold-gain > span { display: block }
@media (min-width: 40rem) { .hold-row .evidence { display: flex; flex-wrap: wrap; gap: 0 1rem } }

/* Up to this width a table's rows are cards, and a cell's padding is where its label goes. */
@media (width > 48rem) {
  .hold-gain { padding-block: .3rem }
  .hold-table :is(th, td):not(:first-child) { padding-inline-start: .25rem }
}
.hold-number {
  display: inline-grid;
  place-items: center;
  width: 1.5rem;
  height: 1.5rem;
  border-radius: 50%;
  font-size: .8rem;
  color: var(--primary-foreground);
  background: var(--primary);
}

.welcome {
  display: grid;
  grid-template-columns: repeat(auto-fit, minmax(min(20rem, 100%), 1fr));
  gap: 2rem;
  place-content: center;
  align-items: center;
  min-height: 100dvh;
}
.welcome h1 { font-size: 2.75rem }
.welcome > .stack { max-width: 24rem; margin-inline: auto }
.illustration { margin: 0; border-radius: 1.5rem; overflow: hidden }

.sign-in { width: 100%; max-width: 24rem; margin-inline: auto }
.signed-out { visibility: hidden }
.sign-in-again { width: 26rem; border: 0; background: none; box-shadow: none }
.sign-in-again[open] { display: grid; gap: 1rem }
.sign-in-again > .row { order: -1 }
.sign-in-again::backdrop { background: var(--background) }
