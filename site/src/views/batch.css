.batch :global(ul) { gap: 0 }
.batch :global(li) { padding: 0; border: 0; background: var(--paper) }
.heads { text-align: end }
.minutes span { display: inline-block; min-width: 1.5em; color: var(--ribbon) }
.totals { margin-block: 0.5rem 0.8rem; text-align: center }
.entry { flex: 1; width: auto; min-width: 0 }
