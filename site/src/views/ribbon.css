.timeline { width: 100%; overflow: visible }
.slot { overflow: hidden }
text { font-size: 13px; fill: var(--faded) }
.legend { font-style: italic }

.window { fill: var(--paper-shade); stroke: var(--rule) }
.gone { fill: var(--night) }
.busy { fill: var(--night); opacity: 0.35 }
.star { fill: var(--paper) }
.star.failed { fill: #f0897b }

.next-patch, .next-rollback { fill: var(--card); stroke-dasharray: 3 2 }
.next-patch { stroke: var(--night) }
.next-rollback { stroke: var(--ribbon) }

.silk { fill: var(--ribbon) }
.stitch { fill: none; stroke: #e9c58a; stroke-width: 0.8; stroke-dasharray: 3 2.5 }
.ribbon text { font-size: 14px; font-style: italic; fill: var(--paper) }

.moon { fill: var(--night) }
.now line, .closing { stroke: var(--ink); stroke-width: 1.5 }

@media (prefers-reduced-motion: no-preference) {
  .ribbon { transition: transform 0.8s ease-out }
}
