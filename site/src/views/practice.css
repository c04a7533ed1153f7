.practice { display: flex; flex-wrap: wrap; align-items: center; margin-top: -0.8rem; border-bottom: 1px solid var(--rule) }
span { margin-right: auto }
button { padding-inline: 0.7rem; border-radius: 0; font-size: 0.95rem; white-space: nowrap }
button[aria-pressed="true"] { color: var(--ink); background: var(--paper-shade); box-shadow: inset 0 -2px var(--night) }
