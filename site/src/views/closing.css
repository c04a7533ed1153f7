.ending { display: grid; justify-items: center; gap: 0.5rem; padding-block: 0.4rem }
svg { width: 11rem }
.sun { fill: #dfa945 }
.rays, .horizon { fill: none; stroke: var(--ink); stroke-width: 1.3; stroke-linecap: round }
p { font-size: 1.3rem; font-style: italic }
