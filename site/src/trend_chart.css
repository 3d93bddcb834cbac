.chart { display: grid; grid-template-columns: auto minmax(0, 1fr); gap: .6rem; padding: .75rem .4rem 0 0; color: var(--muted-foreground); font-size: .8rem; font-variant-numeric: tabular-nums }
.levels { display: flex; flex-direction: column; justify-content: space-between; line-height: 0; text-align: end }
.days { grid-column: 2; display: flex; flex-wrap: wrap; justify-content: space-between; column-gap: 1rem }
.days > :only-child { margin-inline: auto }
.plot { width: 100%; height: 14rem }
svg { overflow: visible }

.likely { color: var(--allowance) }
.listed { color: var(--calculated) }
polyline { fill: none; stroke: currentColor; stroke-width: 2; stroke-linejoin: round; vector-effect: non-scaling-stroke }
circle { fill: currentColor }
line.grid { stroke: var(--border) }
line.booked { stroke: var(--foreground); stroke-width: 2; stroke-dasharray: 6 4 }

.legend i { border-radius: 50%; background: currentColor }
.legend i.booked { width: 1.2rem; height: 0; border-top: 2px dashed var(--foreground); border-radius: 0; background: none; vertical-align: middle }
