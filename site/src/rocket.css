.rocket { --height: var(--rocket-height, 2.25rem); display: flex; height: var(--height); print-color-adjust: exact }
svg { flex: none; width: calc(var(--height) / 2); height: 100%; fill: var(--hull) }
.nose { width: var(--height) }
.hold { position: relative; flex: 1; min-width: 0; border-block: 3px solid var(--hull); background: var(--muted) }
.band { container-type: inline-size; position: absolute; inset-block: 0; min-width: 1px; display: flex; align-items: center; justify-content: center; background: var(--band); color: white; font-size: .8rem; font-weight: 550 }
.band > span { overflow: hidden; padding-inline: .4rem; text-overflow: ellipsis; white-space: nowrap }
.divider { position: absolute; inset: 0 0 0 auto; width: 2px; background: var(--card) }
.band-success { --band: #1f7a5c }
.band-warning { --band: #f2b04a; color: #2b1c00 }
.band-danger { --band: #c2372f }
.band-neutral { --band: #667092 }
.legend i { background: var(--band, var(--muted)); box-shadow: inset 0 0 0 1px var(--band, var(--input)) }

/* A narrow band has no room for its name, which is still in its tooltip. */
@container (max-width: 3rem) { .band > span { display: none } }

/* A line would take too much of a narrower band's color. */
@container (max-width: 12px) { .divider { display: none } }
