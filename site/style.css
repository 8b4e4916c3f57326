@import "stet/look";

/* The color is an ember's: a sponsorship keeps a task burning, and the rest fade to warm gray. */
@palette { color: #c2410c; gray: warm }

:root {
  --font-heading: "Iowan Old Style", Charter, "Bitstream Charter", Georgia, serif;
  --radius: 10px;
}

/* The frame */
.team-name, dialog h2 { overflow-wrap: anywhere }
.account-links { flex-wrap: nowrap; justify-content: space-between }
.account-links > a { display: flex; align-items: center; gap: 0.5rem; min-width: 0; color: inherit; text-decoration: none }
.account-links .wide-only { overflow: hidden; text-overflow: ellipsis; white-space: nowrap }
.with-aside { display: grid; grid-template-columns: minmax(0, 1fr) 17rem; gap: 2rem; align-items: start }
.short-form { max-width: 28rem }
.faces { display: flex; flex-wrap: wrap; gap: 2px }

@media (width < 72rem) {
  .with-aside { grid-template-columns: minmax(0, 1fr) }
}

/* A phone's bar has room for two lines. */
@media (width < 48rem) {
  .team-name { display: -webkit-box; -webkit-box-orient: vertical; -webkit-line-clamp: 2; overflow: hidden }
}

/* Your teams */
.team-cards { display: grid; gap: 1rem; margin: 0; padding: 0; list-style: none }
.team-card { position: relative; --gap: 0.5rem }
.team-card:hover { border-color: var(--primary) }
.team-card a { color: inherit; text-decoration: none }
.team-card a::after { content: ""; position: absolute; inset: 0 }
.lone-card { max-width: 28rem; margin: 3rem auto }

/* Each status has a --tone, which colors a heading's dot and a fuse. */
.in_grace, .lapsed, .dropped { --tone: var(--input) }
.lapsing_soon { --tone: var(--destructive) }
.single_sponsor { --tone: var(--warning-mark) }
.well_backed, .finished { --tone: var(--success-mark) }
.in_progress, .put_back { --tone: var(--primary) }
.stalled { --tone: var(--warning-mark) }

/* The backlog */
.stats + .with-aside { margin-block-start: 2rem }
.groups { display: grid; gap: 1.75rem; grid-template-columns: minmax(0, 1fr) }
.group > hgroup { display: flex; flex-wrap: wrap; align-items: baseline; gap: 0 0.75rem; margin-block-end: 0.6rem }
.group > hgroup > h2 { font-size: 1.125rem }
.group > hgroup > p { margin: 0; font-size: 0.875rem }
.group > hgroup > h2::before, .standing > h2::before { content: ""; display: inline-block; width: 0.5em; height: 0.5em; margin: 0 0.45em 0.08em 0; border-radius: 50%; background: var(--tone) }

.task-list { container-type: inline-size; margin: 0; padding: 0; list-style: none; border: 1px solid var(--border); border-radius: var(--radius); background: var(--card) }
.task-list > li { display: grid; grid-template-columns: minmax(0, 1fr) 10.5rem minmax(11.25rem, auto); align-items: center; gap: 0.5rem 1rem; margin: 0; padding: 0.7rem 1rem }
.task-list > li + li { border-block-start: 1px solid var(--border) }
.task-link a { color: inherit; text-decoration: none }
.task-link a:hover { text-decoration: underline }
.task-link { margin: 0; font: 550 0.9375rem / 1.35 var(--font-sans); overflow-wrap: anywhere }

.lifeline { display: grid; gap: 0.3rem; font-size: 0.8125rem; font-variant-numeric: tabular-nums }
.fuse { height: 5px; border-radius: 3px; background: var(--border) }
.fuse > div { height: 100%; min-width: 5px; max-width: 100%; border-radius: inherit; background: var(--tone) }
.people { display: flex; align-items: center; gap: 0.5rem }
.people .faces { flex-wrap: nowrap; gap: 0 }
.people .avatar { width: 1.6rem; height: 1.6rem; box-shadow: 0 0 0 2px var(--card) }
.people .avatar + .avatar { margin-inline-start: -0.3rem }
.caption { display: grid; line-height: 1.25 }
.caption > * { overflow: hidden; text-overflow: ellipsis; white-space: nowrap }

@container (width < 36rem) {
  .task-list > li { grid-template-columns: minmax(0, 1fr) auto; column-gap: 0.5rem; padding-inline: 0.75rem }
  .task-list .task-heading { grid-column: span 2 }
}

/* Work has up to four buttons, which get a line of their own if there's little room. */
.work .task-list > li { grid-template-columns: minmax(0, 1fr) 10.5rem 19rem }

@container (width < 46rem) {
  .work .task-list > li { grid-template-columns: minmax(0, 1fr) }
  .work .task-list .task-heading { grid-column: auto }
  .work .task-list .task-buttons { flex-wrap: wrap; justify-content: start }
}

/* A refusal that names a great deal of work scrolls, and its Dismiss button has to stay in view. */
[role=alert] button { position: sticky; inset-block: 0.5rem }

/* What's about to lapse has already begun to fade. */
.lapsing_soon .task-list { background: none; border-style: dashed; border-color: var(--input) }
.lapsing_soon .task-list > li + li { border-block-start-style: dashed }
.lapsing_soon h3, .latest-lapses h3 { color: var(--muted-foreground) }
.lapsing_soon .lifeline { color: var(--tone); font-weight: 550 }

.latest-lapses { margin-block-start: 1.75rem }
.wide-dialog { width: 34rem }
.similar { padding: 0.6rem 0.9rem; border-radius: var(--radius); background: var(--warning-soft); font-size: 0.875rem }
.similar ul { margin: 0.25rem 0 0 }

/* Sponsorships */
.task-buttons { display: flex; justify-content: end; gap: 0.25rem }
button.sponsor, button.sponsoring { min-width: 6.5rem }
button.sponsor svg { color: var(--primary-text) }
button.sponsoring { border-color: transparent; background: var(--selected); color: var(--primary-text); box-shadow: none }
button.sponsoring svg, .lit { color: var(--primary-text); fill: currentColor }
.my-sponsorships { --gap: 0.6rem }
.my-sponsorships ul { display: grid; gap: 0.5rem; margin: 0; padding: 0; list-style: none }
.slot { display: flex; align-items: center; gap: 0.75rem; min-height: 3.5rem; margin: 0; padding: 0.6rem 0.9rem; border-radius: var(--radius); background: var(--selected) }
small.warning { color: var(--warning) }
.slot svg { flex: none; width: 1.25rem; height: 1.25rem }
aside .task-link { font-size: 0.875rem }
.slot.free { border: 1px dashed var(--input); background: none; color: var(--muted-foreground) }

/* One task */
.task-screen { grid-template-rows: auto 1fr }
.task-title { display: flex; align-items: baseline; justify-content: space-between; gap: 1rem }
.task-title h1 { overflow-wrap: anywhere }
.as-typed { white-space: pre-wrap; overflow-wrap: anywhere }
.standing { grid-row: span 2; --gap: 0.75rem }
.standing .task-buttons { flex-wrap: wrap; justify-content: start }
.task-buttons:empty { display: none }
.history ol { display: grid; gap: 0.75rem; margin: 0; padding: 0; list-style: none }
.history li { display: grid; grid-template-columns: auto minmax(0, 1fr); align-items: baseline; gap: 0.75rem; margin: 0 }
.comment { margin: 0.4rem 0 0; padding: 0.6rem 0.9rem; border-radius: var(--radius); background: var(--secondary) }

/* Tables */
.person { display: flex; align-items: center; gap: 0.6rem }
.person strong { font-weight: 550; overflow-wrap: anywhere }
.flames { display: flex; flex-wrap: wrap; align-items: center; color: var(--input) }
.members .person { padding-block: 0.3rem; white-space: normal }
.members .person > .row { --gap: 0.15rem 0.6rem }
.flames small { margin-inline-start: 0.5rem; color: var(--muted-foreground) }
.archive input[type=search] { width: 24rem; max-width: 100% }
.excerpt { width: 100%; display: -webkit-box; -webkit-box-orient: vertical; -webkit-line-clamp: 1; overflow: hidden; overflow-wrap: anywhere }
.archive .task-heading { display: flex; flex-wrap: wrap; align-items: center; gap: 0 0.5rem; white-space: normal }
.cell-buttons { display: flex; justify-content: end; gap: 0.25rem }

/* The table puts a number's heading at the end of its column. */
@container (width >= 48rem) {
  .flames { justify-content: end }
}

/* Signing in */
.welcome { display: grid; grid-template-columns: repeat(auto-fit, minmax(min(22rem, 100%), 1fr)); place-content: center; align-items: center; gap: 2rem 4rem; max-width: 64rem; min-height: 100dvh; margin-inline: auto; padding: 1.5rem }
.welcome .brand { display: flex; align-items: center; gap: 0.5rem; color: var(--primary-text); font-weight: 600; text-decoration: none }
.welcome ol { display: grid; gap: 0.5rem; margin: 0; padding: 0; list-style: none; color: var(--muted-foreground) }
.welcome strong { color: var(--foreground) }
.pitch { font: 600 clamp(2rem, 5vw, 3.25rem) / 1.1 var(--font-heading) }
.pitch span { background: linear-gradient(to right, var(--primary), var(--input)); background-clip: text; color: transparent }
.sign-in { width: 100%; max-width: 24rem; margin-inline: auto }
.signed-out { visibility: hidden }
.sign-in-again { width: 26rem; border: 0; background: none; box-shadow: none }
.sign-in-again[open] { display: grid; gap: 1rem }
.sign-in-again > .row { order: -1 }
.sign-in-again::backdrop { background: var(--background) }
fieldset[name=code] { display: contents }
