@import "stet/look";

/* The color is an ember's: a sponsorship keeps a task burning, and the rest fade to warm gray. */
@palette { color: #c2410c; gray: warm }

:root {
  --font-heading: "Iowan Old Style", Charter, "Bitstream Charter", Georgia, serif;
  --radius: 10px;
}

/* The frame */
.account-links { flex-wrap: nowrap; margin-inline-start: auto }
.account-links > a { display: flex; align-items: center; gap: 0.5rem; min-width: 0; color: inherit; text-decoration: none }
.account-links .wide-only { overflow: hidden; text-overflow: ellipsis; white-space: nowrap }
.with-aside { display: grid; grid-template-columns: minmax(0, 1fr) 19rem; gap: 2rem; align-items: start }
.short-form { max-width: 28rem }
.faces { display: flex; flex-wrap: wrap; gap: 2px }

@media (width < 68rem) {
  .with-aside { grid-template-columns: minmax(0, 1fr) }
}

/* Your teams */
.team-cards { display: grid; gap: 1rem; margin: 0; padding: 0; list-style: none }
.team-card { position: relative; --gap: 0.5rem }
.team-card:hover { border-color: var(--primary) }
.team-card a { color: inherit; text-decoration: none }
.team-card a::after { content: ""; position: absolute; inset: 0 }
.invitation { max-width: 28rem; margin: 3rem auto }

/* Signing in */
.sign-in { width: 100%; max-width: 24rem; margin-inline: auto }
.signed-out { visibility: hidden }
.sign-in-again { width: 26rem; border: 0; background: none; box-shadow: none }
.sign-in-again[open] { display: grid; gap: 1rem }
.sign-in-again > .row { order: -1 }
.sign-in-again::backdrop { background: var(--background) }
fieldset[name=code] { display: contents }
