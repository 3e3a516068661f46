@import "stet/look";

/* The build works out the page's colors from this one. `stet doc PAGE-PARTS.look` has the other settings, and the classes. */
@palette { color: #2457b0 }

.sign-in { width: 100%; max-width: 24rem; margin-inline: auto }
.signed-out { visibility: hidden }
.sign-in-again { width: 26rem; border: 0; background: none; box-shadow: none }
.sign-in-again[open] { display: grid; gap: 1rem }
.sign-in-again > .row { order: -1 }
.sign-in-again::backdrop { background: var(--background) }

.lobby { padding-block-start: 12vh }
.lobby .brand { display: flex; gap: 0.5rem; justify-content: center; align-items: center; font-size: 1.25rem; font-weight: 650; color: var(--primary-text); text-decoration: none }
.me { display: flex; gap: 0.5rem; align-items: center; min-width: 0; color: inherit; text-decoration: none }
.cards { display: grid; gap: 1rem; grid-template-columns: repeat(auto-fill, minmax(min(100%, 24rem), 1fr)) }

/* Everywhere in the app, blue is pay at the standard rate and amber is the extra for learning. */
:root {
  --standard-pay: light-dark(#9db8e4, #3d5f9c);
  --extra-pay: light-dark(#f2a93b, #d9922a);
  --extra-text: light-dark(#8f5400, #f2b65c);
}
form.full { max-width: none }
.extra-pay { color: var(--extra-text) }
.amount { white-space: nowrap }
.columns { --column-width: 14rem }
.list small { white-space: normal; overflow-wrap: anywhere }
.alert { max-width: none; overflow-wrap: anywhere }
.alert a { color: inherit }
.shortfall { display: block; max-width: 10rem; margin-inline-start: auto; white-space: normal }
blockquote { margin: 0; padding-inline-start: 0.75rem; border-inline-start: 3px solid var(--border); overflow-wrap: anywhere }
.language { max-width: none; text-align: center }
.toolbar { flex-wrap: nowrap }
.toolbar > button { flex: none }

/* For DateCheck, in src/layout.stet. */
main:not(:has([type="date"]:invalid:not(:out-of-range))) .bad-date,
main:has([type="date"]:invalid:not(:out-of-range)) .bad-date ~ * { display: none }

/* Figures, in src/earnings_screen.stet. A whole factory's pay for a month fits in half of a phone's width, and a larger sum gets more room. */
.stats { display: flex; flex-wrap: wrap; margin-block-end: 2rem }
.stats > div { flex: 1 1 8.5rem; min-width: min-content }
.stats dd { font-size: 1.4rem }
.stats dt + dd { white-space: nowrap }
.stats .to-pay { flex-basis: 100% }
.stats .to-pay dt { font-size: 1rem; font-weight: 600; color: inherit }
.stats .to-pay dt + dd { font-size: 2.5rem }
.stats .to-pay dd + dd { font-size: 1rem }
@media (width >= 64rem) { .stats > div { flex-basis: 0 } }  /* The other five make one row below "To pay". */

/* The columns share a table by what they hold, and words wrap, so that no figure is cut off. */
.data-table table { table-layout: auto; min-width: 0 !important }
.data-table :is(th, th span) { white-space: normal }
.data-table .wrap { min-width: 5rem; overflow-wrap: anywhere }
.data-table :is(th, td) { padding-inline-end: 0 }
.data-table th.numeric span { text-align: end }
