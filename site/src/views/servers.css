.stage-started, .stage-passed, .stage-failed, .stage-rolling_back { font-style: normal; font-weight: 700 }
.stage-started, .stage-rolling_back { color: var(--night) }
.stage-passed { color: var(--green) }
.stage-failed, .caution { color: var(--ribbon) }
.stage-rolled_back { font-style: normal }

.sheet-body { display: grid; grid-template-columns: minmax(0, 1fr); gap: 0.8rem }
header { display: flex; align-items: center; justify-content: space-between }
h2 { font-size: 1.7rem; overflow-wrap: anywhere }
h3 { padding-top: 0.8rem; border-top: 1px solid var(--rule) }
.outcomes { display: flex; flex-wrap: wrap; gap: 0.5rem }
.outcomes :global(button) { flex: 1 1 auto; min-height: 3.25rem; padding-inline: 0.5rem }
