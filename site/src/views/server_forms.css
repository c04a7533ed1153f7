h2 { font-size: 1.5rem }
.timings { display: grid; grid-template-columns: 1fr 1fr; align-items: end; gap: 0.75rem }
label { font-size: 0.9rem }
input, textarea { font-size: 1.0625rem }
.timings input { width: 100% }
.problem { min-height: 1.5em; color: var(--ribbon); overflow-wrap: anywhere }
.remove { margin-right: auto; color: var(--ribbon) }
