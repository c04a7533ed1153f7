.in-hand { display: grid; grid-template-columns: minmax(0, 1fr); gap: 0.6rem; outline: none }

/* With long names or large text, words wrap rather than run off the edge. */
.in-hand :global(button) { padding-block: 0.25rem; line-height: 1.2; white-space: normal }

.slip {
  display: grid;
  grid-template: auto repeat(2, minmax(3.25rem, auto)) / minmax(0, 1fr);
  align-items: center;
  gap: 0.45rem;
  padding: 0.6rem 0.85rem 0.85rem;
  border: 1px solid var(--rule);
  background: var(--card);
  box-shadow: 0 1px 3px #4a35101f;
}

header { display: grid; grid-template-columns: 1fr auto; align-items: baseline }
h3 { grid-column: 1 / -1; font-size: 1.6rem; line-height: 1.15; overflow-wrap: anywhere }

.results { display: grid; grid-template-columns: 3fr 2fr; gap: 0.6rem; align-self: stretch }
.results :global(button) { flex-wrap: wrap; row-gap: 0; width: 100%; padding-inline: 0.25rem; font-size: 1.2rem }
.results :global(button.rolled_back) { color: var(--card); background: var(--night) }

.elapsed { align-self: end; text-align: center }
.track { height: 5px; margin-bottom: 0.3rem; background: var(--paper-shade) }
.track div { height: 100%; background: var(--night) }
.over .track div { background: var(--ribbon) }
.over p { color: var(--ribbon) }

.failure { display: grid; gap: 0.35rem }
.failure p { font-size: 0.95rem; line-height: 1.25; color: var(--ribbon); overflow-wrap: anywhere }

.move-on { justify-self: center; max-width: 100%; overflow-wrap: anywhere }

/* There's a thumb's width between Start and Turn back. */
.course { display: grid; grid-template-columns: 1fr 1fr; gap: 0.5rem; margin-top: 0.9rem }
.course button { padding-inline: 0.5rem }
.homeward { color: var(--ribbon) }
.onward { grid-column: 2 }
