h2 { font-size: 1.5rem }
.box { min-width: 0; --code-min-height: 8rem; --code-max-height: 40dvh }

/* A phone zooms in on a field whose text is smaller. */
.box :global(*) { font-size: 16px }

.upshot { min-height: 3em; overflow-wrap: anywhere }
.problem { color: var(--ribbon) }
