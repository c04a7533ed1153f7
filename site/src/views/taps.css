.result, .begin-rollback { white-space: nowrap }
.result.passed { color: var(--card); background: var(--green) }
.result.failed { color: var(--ribbon) }
.large:disabled { opacity: 1; color: var(--ribbon); background: none; border: 1px dashed; box-shadow: none }

/* Rolled back keeps to its own side, so it never takes the place of Begin rollback. */
.rollback-buttons { display: grid; grid-template-columns: 1fr 1fr; gap: 0.5rem }
.rollback-buttons .result { grid-column: 2 }
.rollback-buttons button { padding-inline: 0.5rem }

.sum { display: flex; justify-content: space-between; font-size: 1.25rem; line-height: 1.25; color: var(--faded) }
.sum span { color: var(--ink); text-align: center }
.sum small { display: block; font-size: 0.8rem; font-style: italic; color: var(--faded); white-space: nowrap }

.undo-bar {
  position: fixed;
  inset: auto 0 0;
  z-index: 5;
  display: grid;
  grid-template-columns: minmax(0, 1fr) auto;
  align-items: center;
  gap: 0.5rem;
  padding: 0.2rem max(1.1rem, 50% - 16rem) max(0.2rem, env(safe-area-inset-bottom));
  border-top: 1px solid var(--rule);
  background: var(--paper-shade);
  outline: none;
}

@media screen and (min-width: 56rem) {
  .undo-bar { position: sticky; margin-top: auto; padding-inline: 0; background: var(--paper) }
}
