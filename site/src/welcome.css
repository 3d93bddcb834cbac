.welcome { display: grid; grid-template-columns: 1.15fr 1fr; align-items: center; min-height: 100dvh }
.pitch { align-self: stretch; display: grid; align-content: center; gap: 1.25rem; padding: clamp(1.5rem, 6vw, 6rem); background: var(--night); color: var(--foreground) }
.pitch > * { max-width: 32rem; margin: 0 }
.name { display: flex; align-items: center; gap: .6rem; font-weight: 600 }
.question { font-size: clamp(1.7rem, 3.6vw, 2.9rem); font-weight: 650; line-height: 1.1; letter-spacing: -.02em }
.pitch > svg { margin-top: 1.5rem; fill: none }
.hull { stroke: #8792bd; stroke-width: 2; fill: #ffffff0a }
.room { stroke: var(--allowance); stroke-width: 1.5; stroke-dasharray: 5 4 }
.body { fill: #5f7df0 }
.cells { stroke: var(--night); stroke-width: 2 }

@media (max-width: 50rem) {
  .welcome { grid-template-columns: 1fr; align-content: start; gap: 1.5rem; padding-bottom: 2rem }
  .pitch > svg { display: none }
}
