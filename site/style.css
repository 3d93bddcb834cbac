@import "stet/look";

@palette { color: #3451c6; gray: cool }

:root {
  --night: #10162f;
  --allowance: light-dark(#d98a0b, #f2b04a);
}

.shell > header { background: var(--night); color: var(--foreground) }

.sign-in { width: 100%; max-width: min(24rem, 100% - 2rem); margin-inline: auto }
.signed-out { visibility: hidden }
.sign-in-again { width: 26rem; border: 0; background: none; box-shadow: none }
.sign-in-again[open] { display: grid; gap: 1rem }
.sign-in-again > .row { order: -1 }
.sign-in-again::backdrop { background: var(--background) }
fieldset[name=code] { display: contents }
