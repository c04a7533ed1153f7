.result.passed { color: var(--card); background: var(--green) }
.result.failed { color: var(--ribbon) }
.large:disabled { opacity: 1; color: var(--ribbon); background: none; border: 1px dashed; box-shadow: none; white-space: normal }

/* Rolled back keeps to its own side, so it never takes the place of Begin rollback. */
.rollback-buttons { display: grid; grid-template-columns: 1fr 1fr; gap: 0.5rem }
.rollback-buttons .result { grid-column: 2 }
.rollback-buttons button { padding-inline: 0.5rem }

.sum { display: flex; flex-wrap: wrap; justify-content: space-around; font-size: 1.25rem; line-height: 1.25; color: var(--faded) }
.sum span { color: var(--ink); text-align: center }
.sum .comparison { display: flex; flex: 0 0 39%; justify-content: space-around; color: inherit }
.sum small { display: block; font-size: 0.8rem; font-style: italic; color: var(--faded); white-space: nowrap }

/* It grows upward as its words wrap, so Undo stays put, and it has its own room at the page's end. */
.undo-bar {
  position: sticky;
  bottom: 0;
  z-index: 5;
  order: 1;
  display: grid;
  grid-template-columns: minmax(0, 1fr) auto;
  align-items: center;
  gap: 0.5rem 0.25rem;
  margin-top: auto;
  padding: 0.2rem 1.1rem max(0.2rem, env(safe-area-inset-bottom));
  border-top: 1px solid var(--rule);
  background: var(--paper-shade);
  outline: none;
}

.undo-bar .aside { line-height: 1.2; overflow-wrap: anywhere }
.undo-bar button { align-self: end; padding-inline: 0.5rem }
.to-redo { align-self: stretch; align-content: center; padding-block: 0.2rem; border-bottom: 1px solid var(--rule) }

@media screen and (min-width: 56rem) {
  .undo-bar { grid-area: 2 / 1; margin-inline: 2.6rem; padding-inline: 0; background: var(--paper) }
}
