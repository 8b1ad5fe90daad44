@import "stet/look";

/* Pine green and ink on warm paper, with a seal's red for the one correction. */
@palette { color: #2f6b55; gray: warm }

:root {
  --font-size: 16px;
  --radius: 10px;
  --font-heading: "Iowan Old Style", Palatino, Georgia, "Noto Serif TC", "Songti TC", "Liberation Serif", serif;
  --background: light-dark(#faf7f0, #171613);
  --seal: light-dark(#a93a26, #f0927e);
  --seal-wash: light-dark(#f9e9e2, #38211c);
  --pine-wash: light-dark(#e8f0e9, #1d2b25);
}

h1 { font-size: 2rem; font-weight: 500 }
h2 { font: 500 1.4rem/1.3 var(--font-heading) }
main section { border-top: 1px solid var(--border) }
:is(.morning, .chosen, .open-faults, .history) :is(h1, h2, p, details) { margin-block: 0 }

h1:lang(zh) { letter-spacing: 0.04em }
.eyebrow {
  font: 600 0.78rem/1.4 var(--font-sans);
  letter-spacing: 0.08em;
  text-transform: uppercase;
  color: var(--muted-foreground);
}

.brand { white-space: nowrap }
.brand .figure { width: 2.25rem; height: 2.25rem }
.guidance { white-space: pre-line; overflow-wrap: anywhere }
.back { display: inline-flex; align-items: center; gap: 0.4rem; justify-self: start; text-decoration: none }
.alert { max-width: none }
.areas section { border: 0 }
.areas { display: grid; margin-top: 2rem; gap: 2rem 3rem; grid-template-columns: repeat(auto-fill, minmax(min(18rem, 100%), 1fr)) }

/* A tablet has the navigation in the top bar, with no room for its icons. */
@media (48rem <= width < 58rem) {
  .shell nav svg { display: none }
}

/* A student's morning */
.seal { color: var(--seal) }
.morning { display: grid; grid-template-columns: minmax(0, 21rem) minmax(0, 1fr); align-items: center; gap: 1.5rem 3.5rem }
.morning, .behind { width: 100%; max-width: 54rem; margin-inline: auto }
.morning { padding-block: 2rem }
.morning > div { display: grid; gap: 0.75rem }
.morning h1 { font-size: clamp(2.2rem, 6vw, 3.2rem); line-height: 1.15; overflow-wrap: anywhere }
.advice { margin: 0.25rem 0 0; padding: 0.75rem 1rem; border: 0; border-radius: var(--radius); background: var(--pine-wash); color: inherit; text-align: start }
.cue { font: 1.3rem/1.6 var(--font-heading) }

.figure { width: 100%; fill: none; stroke: var(--foreground); stroke-width: 9; stroke-linecap: round; stroke-linejoin: round }
.figure .ring { fill: var(--primary-text); stroke: none; opacity: 0.3 }
.figure .halo { fill: var(--seal); stroke: none; opacity: 0.14 }
.figure .waist { stroke-width: 15 }
.figure .legs { stroke-width: 11 }
.figure .head { fill: var(--foreground); stroke: none }
.figure .breath { stroke-width: 3 }
.figure .marked { stroke: var(--seal) }
.figure .head.marked { fill: var(--seal); stroke: none }

@media (width < 44rem) {
  .morning { grid-template-columns: minmax(0, 1fr); padding-block: 0 1rem; text-align: center }
  .morning > .figure { max-width: 14rem; margin-inline: auto }
}

/* The map of faults */
.fault-map { border: 1px solid var(--border); border-radius: calc(var(--radius) * 1.6); background: var(--card) }
.fault-map svg:has(foreignObject) { display: block; width: 100%; margin-inline: auto }
.fault-map foreignObject a { display: grid; place-items: center; height: 100%; padding-inline: 8px; border: 1px solid var(--primary); border-radius: 24px; outline-offset: -3px; background: var(--pine-wash); color: var(--foreground); font-size: 15px; line-height: 1.2; text-align: center; text-decoration: none }
.fault-map foreignObject span { display: -webkit-box; overflow: hidden; -webkit-box-orient: vertical; -webkit-line-clamp: 2; overflow-wrap: anywhere }
.fault-map foreignObject a:hover { text-decoration: underline }
.fault-map foreignObject .is-chosen { border: 2px solid var(--seal); background: var(--seal-wash); font-weight: 600 }
.fault-map foreignObject .is-faint { border: 1px dashed var(--muted-foreground); background: none; color: var(--muted-foreground) }
figcaption { margin-top: 0.5rem; font-size: 0.9rem; color: var(--muted-foreground) }
.arrow { color: var(--muted-foreground); fill: none; stroke: currentColor; stroke-width: 1.5 }
.arrow.marked { color: var(--seal) }
.arrow .tip { fill: currentColor; stroke: none }

/* This leaves room for the zoom buttons, which a phone needs. */
@media (width < 72rem) {
  .fault-map svg:has(foreignObject) { box-sizing: content-box; padding-block: 1rem 3rem }
}

/* The circle */
.circle { display: grid; margin-top: 2rem; grid-template-columns: minmax(0, 1fr) 18rem; align-items: start; gap: 2rem }
.waiting small { white-space: normal; overflow-wrap: anywhere }
.waiting li { flex-wrap: wrap }
.waiting li > div { min-width: min(20rem, 100%) }
.waiting { margin-bottom: 2rem }
.circle td .badge { margin-inline: 0.25rem 0 }
.circle td:has(.badge) { min-width: 0; white-space: normal }  /* so that a tablet has room for every column */
.person { display: inline-flex; align-items: center; gap: 0.6rem }
.first-steps { display: grid; gap: 1rem; padding: 2rem 2rem 2rem 3.5rem; font-size: 1.1rem; list-style: decimal }
.bars { display: grid; gap: 0.8rem; padding: 0; list-style: none }
.bars li { display: grid; grid-template-columns: 1fr auto; gap: 0.25rem 1rem; margin: 0 }
.bars i { grid-column: 1 / -1; height: 0.4rem; border-radius: 1rem; background: var(--primary) }

@media (width >= 44rem) {
  :is(.circle, .people) td { padding-block: 0.5rem }
}

@media (width < 44rem) {
  .stats { grid-template-columns: repeat(4, auto); gap: 0.75rem; font-size: 0.8rem }
}

@media (width < 76rem) {
  .circle { grid-template-columns: minmax(0, 1fr) }
}

/* A student's record */
.badge.seal { background: var(--seal-wash); color: var(--seal) }
.chosen { display: flex; padding-block: 1rem; align-items: center; gap: 1rem 2rem }
.chosen > .figure { flex: none; width: 9rem; margin: 0 }
.chosen > div { display: grid; flex: 1; gap: 0.4rem; min-width: 0 }
.chosen .link { display: flex; align-items: center; justify-self: start; gap: 0.4rem }
.chosen h2 { font-size: 1.8rem }
.waiting-pin { display: flex; flex-wrap: wrap; align-items: center; justify-content: space-between; gap: 0.5rem 1rem }
.waiting-pin p, .why { margin: 0; min-width: 0; overflow-wrap: anywhere }
.open-faults { display: grid; gap: 0.75rem; padding: 0; list-style: none }
.open-faults > li { display: grid; gap: 0.25rem; padding: 0.9rem 1.1rem }
.open-faults h3 { font-size: 1.15rem }
.open-faults h3 a { color: inherit; text-decoration: none }
.resolved .list > li { align-items: start }
.history { display: grid; align-content: start; gap: 2rem }
.history > section { display: grid; gap: 0.5rem; padding-top: 0.75rem }
.marks .link { justify-self: start }
.resolved b { font-weight: 500 }
.notes, .because, .absence { font-size: 0.9rem }
.notes { margin: 0; padding: 0; list-style: none }
.more-notes { padding: 0; border: 0 }
.more-notes > summary { justify-content: start; gap: 0.5rem; padding: 0; font-size: 0.9rem; font-weight: 400; color: var(--muted-foreground) }
.notes li { display: flex; align-items: center; justify-content: space-between; gap: 0.5rem; margin: 0; overflow-wrap: anywhere }
.notes q { font-style: italic }

@media (width < 44rem) {
  .chosen > .figure { display: none }
}

/* Taking notes. These are tapped in a park, so they're large. */
.roster { display: grid; gap: 0.75rem; grid-template-columns: repeat(auto-fill, minmax(min(16rem, 100%), 1fr)); padding: 0; list-style: none }
.roster a { display: flex; align-items: center; gap: 0.85rem; height: 100%; padding: 0.9rem 1rem; color: inherit; text-decoration: none }
.roster a:hover { border-color: var(--primary) }
.roster a > span:has(b) { flex: 1; min-width: 0 }
.roster .is-noted { background: var(--pine-wash) }
.roster b, .fault-box b { display: block; font-size: 1.05rem; font-weight: 500; overflow-wrap: anywhere }
.roster small, .fault-box small { display: block; font-weight: 400; color: var(--muted-foreground) }

.checklist { display: block; columns: 21rem; column-gap: 2rem; max-width: none; padding: 0; border: 0 }
.checklist section { display: grid; gap: 0.5rem; padding-block: 0 1.5rem; border: 0; break-inside: avoid }
.checklist section > * { margin: 0 }
.fault-box { border: 1px solid var(--border); border-radius: var(--radius); background: var(--card) }
.fault-box:is(.is-seen, .is-watched) { border-color: var(--primary); background: var(--pine-wash) }
.fault-box label { display: flex; align-items: start; gap: 0.8rem; padding: 0.75rem 1rem; cursor: pointer }
.fault-box [type=checkbox] { flex: none; width: 1.4rem; height: 1.4rem; margin-top: 0.1rem }
.fault-box > :is(button, form) { margin: 0 1rem 0.75rem 3.2rem; font-size: 0.9rem; text-align: start; white-space: normal }
.fault-box > form { scroll-margin-block: 6rem 18rem }
.fault-box > button { display: flex; align-items: center; gap: 0.4rem }
.next-bar { position: sticky; bottom: 0; padding-block: 0.75rem; border-top: 1px solid var(--border); background: var(--background); display: flex; flex-wrap: wrap; align-items: center; justify-content: space-between; gap: 0.5rem 1rem }
.unsaved { display: grid; gap: 0.5rem; width: 100%; max-height: 30dvh; overflow-y: auto; font-size: 0.85rem; line-height: 1.25 }
.unsaved > * { display: flex; align-items: center; justify-content: space-between; gap: 0.75rem; overflow-wrap: anywhere }
.unsaved button { flex: none; padding-inline: 0; background: none; text-decoration: underline }
.watched-box label { align-items: center; padding-block: 0.4rem }

/* On a phone the navigation is along the bottom. */
@media (width < 48rem) {
  .next-bar { bottom: 3.4rem }
  .next-bar > span { font-size: 0.85rem }
  .watched-box { width: 100% }
}

/* Ready to resolve */
.ready { display: grid; gap: 1rem; max-width: 44rem; padding: 0; list-style: none }
.ready > li { display: grid; grid-template-columns: minmax(0, 1fr); gap: 0.5rem; margin: 0 }
.ready :is(h2, p) { margin: 0; min-width: 0; overflow-wrap: anywhere }
.ready h2 a { color: inherit }
.ready label > span:has(b) { flex: 1; min-width: 0 }
.ready footer { display: flex; flex-wrap: wrap; align-items: center; justify-content: space-between; gap: 0.5rem 1rem; margin-top: 0.25rem }
.needed { max-width: 16rem }

/* Signing in */
.entrance { display: flex; flex-wrap: wrap; align-content: center; align-items: center; justify-content: center; gap: 2rem 6rem; min-height: 100dvh; padding: 1.5rem }
.entrance > div { flex: 0 1 24rem }
.entrance > div:first-child { display: grid; justify-items: center; gap: 0.75rem; text-align: center }
.entrance > div:first-child > * { margin: 0 }
.entrance .figure { width: clamp(8rem, 22vw, 17rem) }
.account > form { margin: 0 }
.own-name h2 { overflow-wrap: anywhere }
.account { align-items: start; max-width: 54rem }
.signed-out { visibility: hidden }
.sign-in-again { width: 26rem; border: 0; background: none; box-shadow: none }
.sign-in-again[open] { display: grid; gap: 1rem }
.sign-in-again > .row { order: -1 }
.sign-in-again::backdrop { background: var(--background) }
fieldset[name=code] { display: contents }
