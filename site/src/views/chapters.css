section :global([role="tablist"]) { gap: 0 }
section :global([role="tab"]) { flex: 1 1 auto; justify-content: center; min-height: 2.75rem; font-size: 1.05rem }
.chapter { display: flex; flex-direction: column; gap: 0.5rem; min-height: 20rem; padding: 0 }
footer { margin-top: auto; padding-block: 0.8rem; border-top: 3px double var(--rule) }
