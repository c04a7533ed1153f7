.title-page { justify-content: center; text-align: center; gap: 1.1rem; padding-block: 2rem }

.bookmark {
  position: absolute;
  inset: 0 1.6rem auto auto;
  width: 1.5rem;
  height: 8.5rem;
  background: linear-gradient(90deg, var(--ribbon-dark), var(--ribbon) 25% 75%, var(--ribbon-dark));
  clip-path: polygon(0 0, 100% 0, 100% 100%, 50% 91%, 0 100%);
}

.frontispiece { width: 8.5rem; margin-inline: auto }
.ring { fill: none; stroke: var(--ink); stroke-width: 0.8 }
.sky { fill: var(--night) }
.moonlit { fill: var(--paper) }
.gate { fill: none; stroke: var(--paper); stroke-width: 3.2; stroke-linecap: round }
.fifth { stroke: #e8897b }

h1 { font-size: 2.7rem; line-height: 1 }
h1 em { display: block; font-size: 0.8em; margin-top: 0.1em }
h2 { font-size: 1.7rem; text-align: center }
.blurb { max-width: 21rem; margin-inline: auto; text-wrap: balance }

form {
  display: grid;
  gap: 0.6rem;
  width: min(100%, 22rem);
  margin-inline: auto;
  padding-top: 1rem;
  border-top: 3px double var(--rule);
}

form + form { border-top: 1px solid var(--rule) }
