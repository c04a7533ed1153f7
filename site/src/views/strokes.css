.tally { margin: 0 }

.tally div {
  display: grid;
  grid-template-columns: 7.25rem 1fr;
  align-items: center;
  min-height: 3rem;
  border-bottom: 1px solid var(--rule);
}

.tally-failed { color: var(--ribbon) }
.tally-rolled_back { color: var(--faded) }

dt { font-size: 1rem; color: inherit }
b { font-size: 1.6rem; font-weight: 400 }
dd { display: flex; flex-wrap: wrap; gap: 0 0.4rem; margin: 0 }
svg { width: 3.5rem }
path { fill: none; stroke: currentColor; stroke-width: 2.3; stroke-linecap: round }
.pace { margin-top: 0.4rem; text-align: center }

@media (prefers-reduced-motion: no-preference) {
  path { stroke-dasharray: 1 2; animation: draw 0.4s ease-out }
}

@keyframes draw {
  from { stroke-dashoffset: 1 }
}
