@import "stet/look";
@import "./charts.css";

/* The build works out the page's colors from this one, which is the brown of heartwood. */
@palette { color: #8a4b1f; gray: warm }

:root { --font-heading: "Iowan Old Style", "Palatino Linotype", Palatino, Charter, Georgia, serif }

.me { display: flex; align-items: center; gap: 0.5rem; color: inherit; text-decoration: none }

.welcome {
  display: grid;
  grid-template-columns: repeat(auto-fit, minmax(min(18rem, 100%), 24rem));
  gap: 2rem 4rem;
  align-items: center;
  place-content: center;
  min-height: 100dvh;
  padding: 1.5rem;
}

.welcome > :first-child { justify-items: center; align-items: center; text-align: center }
.welcome .name { font-family: var(--font-heading); font-size: 1.9rem; font-weight: 700; line-height: 1.15 }
.me .wide-only { max-width: 10rem; overflow: hidden; text-overflow: ellipsis; white-space: nowrap }

/* A tablet's bar has room for the links, but not for the names beside them. */
@media (min-width: 40rem) and (max-width: 70rem) { .brand > span, .me .wide-only { display: none } }

.refusal { margin-top: 10vh }
.refusal h1 { font-size: 1.4rem }

.sign-in { width: 100%; max-width: 24rem; margin-inline: auto }
.signed-out { visibility: hidden }
.sign-in-again { width: 26rem; border: 0; background: none; box-shadow: none }
.sign-in-again[open] { display: grid; gap: 1rem }
.sign-in-again > .row { order: -1 }
.sign-in-again::backdrop { background: var(--background) }
fieldset[name=code] { display: contents }
main.form-page { max-width: 60rem }
main.form-page form { max-width: none }
form hr { margin-block: 0.25rem }

.facts { display: grid; grid-template-columns: max-content 1fr; gap: 0.4rem 1.5rem }
.facts dt { color: var(--muted-foreground) }
.facts dd { min-width: 0; margin: 0 }
.prose { white-space: pre-wrap; overflow-wrap: anywhere }

blockquote.prose { margin-block: 0.25rem; padding-inline-start: 0.75rem; border-inline-start: 3px solid var(--border) }

/* A main card, with a column of smaller ones beside it where there's room. */
.panels, .main-panels, .side-panels { display: grid; gap: 1rem; grid-template-columns: minmax(0, 1fr) }
.main-panels { grid-template-rows: auto 1fr }
.panels .card { align-content: start; --gap: 0.75rem }
@media (min-width: 64rem) { .panels { grid-template-columns: minmax(0, 1fr) 26rem } }

/* Six columns have to fit beside the chart, and on a phone. */
.first-few :is(th, td) { height: auto; padding: 0.2rem 0.2rem }
.first-few th { font-size: 0.75rem }
.first-few button[aria-pressed=true] { background: var(--primary); color: var(--primary-foreground) }

@media (max-width: 28rem) {
  .first-few { margin-inline: -0.6rem }
  .first-few :is(th, td) { padding-inline: 0.12rem }
  .first-few th { font-size: 0.68rem }
  .first-few button { padding-inline: 0.4rem }
}

#match:focus { outline: none }

/* Eleven columns and the buttons have to fit in 1,280 pixels, even with a long code or source. */
.undated :is(th, th *, .stage .badge) { white-space: normal }
.undated .stage .badge { height: auto }
.undated th button { text-align: inherit }

/* A phone's cards keep their labels in the padding, so this leaves those alone. */
@media (min-width: 64rem) {
  .undated :is(th, td):not(:first-child, :last-child) { padding-inline: 0.25rem }
  .undated tr :is(th, td):is(:nth-child(4), :nth-child(11)) { padding-inline-start: 1.25rem } /* the badges */
  .undated :is(.row-link, .wrap) { white-space: normal; overflow-wrap: anywhere }
  .undated .row-link { display: block; width: max-content; max-width: 8rem }
}
