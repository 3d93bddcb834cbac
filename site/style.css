@import "stet/look";

@palette { color: #3451c6; gray: cool }

:root {
  --night: #10162f;
  --weighed: light-dark(#1f3391, #b9c7ff);
  --calculated: light-dark(#5673e0, #7590f5);
  --estimated: light-dark(#aebdf5, #44569f);
  --hull: light-dark(#26305c, #5b6799);
  --allowance: light-dark(#d98a0b, #f2b04a);
}

.shell > header, .shell > header nav { background: var(--night); color: var(--foreground) }
.shell > header nav a:is([aria-current], :hover) { background: #ffffff1a }

/* The same fills mark the stages in every bar, legend and table. */
.fill-weighed { background: var(--weighed) }
.fill-calculated { background: var(--calculated) }
.fill-estimated { background: var(--estimated) }
.fill-allowance { background: repeating-linear-gradient(135deg, var(--allowance) 0 3px, color-mix(in srgb, var(--allowance) 35%, transparent) 3px 6px) }

.mass-bar { position: relative; display: flex; height: var(--bar-height, .9rem); margin-block: .3rem; border-radius: 3px; background: var(--muted); print-color-adjust: exact }
.mass-bar .slice:first-child { border-radius: 3px 0 0 3px }
.mass-bar .limit { position: absolute; inset-block: -.3rem; width: 3px; translate: -100%; border-radius: 2px; background: var(--foreground) }

.legend { display: flex; flex-wrap: wrap; gap: .4rem 1.5rem; margin: 0; padding: 0; list-style: none; color: var(--muted-foreground) }
.legend li { margin: 0 }
.legend b { color: var(--foreground); font-weight: 550; font-variant-numeric: tabular-nums }
.legend i, .swatch { display: inline-block; width: .7rem; height: .7rem; margin-inline-end: .4rem; border-radius: 2px; print-color-adjust: exact }
.legend .limit-key { width: 3px; background: var(--foreground) }

.tiles { display: grid; grid-template-columns: repeat(auto-fill, minmax(min(26rem, 100%), 1fr)); gap: 1rem }
.tile { --gap: .6rem; align-content: start; color: inherit; text-decoration: none }
.tile:hover { border-color: var(--primary) }
h1, h2, hgroup p, dialog p, .tile p, .list li > div { overflow-wrap: anywhere }

.offers li small { white-space: normal }

/* Anyone can take any name, so a name is kept within bounds, and an address is always shown whole. */
.account > span { display: -webkit-box; -webkit-box-orient: vertical; -webkit-line-clamp: 2; overflow: hidden }
.account > small, .candidate > div { white-space: normal; overflow-wrap: anywhere }
.candidate { display: block; max-width: min(32rem, 100vw - 3rem); padding-block: .35rem }
.candidate > div { font-weight: 600 }
.candidate > small { display: block; height: 1lh; overflow: hidden; color: var(--muted-foreground); text-overflow: ellipsis; white-space: nowrap }

.form-dialog { width: 30rem }
.form-dialog > h2 { margin-bottom: 1rem }
.pair { display: grid; grid-template-columns: 1fr 1fr; gap: 1rem; align-items: start }

.sign-in { width: 100%; max-width: min(24rem, 100% - 2rem); margin-inline: auto }
.signed-out { visibility: hidden }
.sign-in-again { width: 26rem; border: 0; background: none; box-shadow: none }
.sign-in-again[open] { display: grid; gap: 1rem }
.sign-in-again > .row { order: -1 }
.sign-in-again::backdrop { background: var(--background) }
fieldset[name=code] { display: contents }

/* A mass can't wrap, so one that's too long for its column gets a wider one. */
.stats { display: flex; flex-wrap: wrap }
.stats > div { flex: 1 1 8rem; min-width: min-content }

.budget { --bar-height: 1.9rem }
.budget h2 { font-size: 1.25rem }

.row-buttons { display: flex; justify-content: end; gap: 2px }
.subtotal { max-width: none; text-align: end; font-variant-numeric: tabular-nums }
.subtotal b { color: var(--foreground) }
:is(.stages, .modes) label small { display: block }
.preview { max-width: none; padding: .6rem .8rem; border-radius: var(--radius); background: var(--muted); font-variant-numeric: tabular-nums }

.tiles > .card { align-content: start }
.card > h2:has(svg) { display: flex; align-items: center; gap: .5rem }
.card > h2 svg { color: var(--primary-text) }
.best { justify-content: space-between }
.best p { flex: 1 1 14rem; font-size: 1.05rem; overflow-wrap: anywhere }
.weigh-next .list li { min-height: 0; padding-block: .4rem; font-variant-numeric: tabular-nums }
.weigh-next .list:empty { display: none }
.quoted { white-space: pre-wrap; overflow-wrap: anywhere }

.load { --rocket-height: 4.5rem }
.manifest small { display: block }
.manifest .mass-bar { --bar-height: .6rem; min-width: clamp(3rem, 100vw - 53rem, 11rem) }
.last-update { display: inline-flex; flex-wrap: wrap; align-items: center; gap: 0 .5rem }
.trio { display: grid; grid-template-columns: repeat(3, 1fr); gap: 1rem; align-items: start }
.impacts .badge { min-width: 7.5rem; justify-content: center }
.add-teammate { align-items: start; max-width: 36rem }
.add-teammate input { width: 100%; text-overflow: ellipsis }
.sheet { min-height: 8rem; max-height: 16rem; font-family: ui-monospace, monospace; font-size: .8rem; white-space: pre }
.form-dialog:has(.sheet) { width: 46rem; padding-bottom: 0; scroll-padding-bottom: 5rem }
.form-dialog:has(.sheet) form > footer { position: sticky; bottom: 0; z-index: 5; padding-block: .8rem; border-top: 1px solid var(--border); background: var(--popover) }
.form-dialog:has(.sheet) form > footer .alert { flex-basis: 100%; max-width: none }
.form-dialog:has(.sheet) form > footer + * { margin-bottom: 1rem }
.imported .wrap, .names, form:has(.move), .latest { overflow-wrap: anywhere }
.preview.stack { --gap: .3rem }
.revised small { display: block }
.people { align-items: start }
.load .stats > div { border: 0; padding-top: 0 }

@media (max-width: 40rem) {
  .stats > div { flex-basis: 40% }
  .stats dt + dd { font-size: 1.35rem }
  .budget > .row { flex-direction: column-reverse; align-items: start }
  .budget > .row .end, .growth .end, .parts-tools .end { margin-inline-start: 0 }
  .requests li { flex-wrap: wrap }
  .requests li > div { flex-basis: 100% }
  .history li { flex-direction: column; align-items: start; gap: 0 }
  .history li > div { flex: none }
  .load { --rocket-height: 3rem }
}
