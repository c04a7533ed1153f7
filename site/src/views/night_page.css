.running-head {
  display: flex;
  align-items: baseline;
  justify-content: space-between;
  border-bottom: 1px solid var(--ink);
}

.clock { font-size: 1.3rem }
.clock small { font-size: 0.7em; color: var(--faded) }

.verdict { text-align: center }
.verdict h2 { font-size: clamp(1.5rem, 8.4vw, 2.3rem); line-height: 1.2 }
.alarming h2, .alarming p { color: var(--ribbon) }

/* The band is painted outside its box, so that falling late moves no button. */
.late { background: var(--ribbon); box-shadow: 0 0 0 0.35rem var(--ribbon) }
.late h2, .late p { color: var(--card) }

.figures { display: flex; flex-wrap: wrap; margin: 0; text-align: center }
.figures div:not(.turn-back) { flex: 1 1 5.5rem }
.figures dd { margin: 0; font-size: 1.15rem; line-height: 2.6rem; white-space: nowrap }
.turn-back dt { color: var(--ribbon) }
.turn-back dd { font-size: 2.6rem; color: var(--ribbon) }
.calm dt, .calm dd { color: var(--green) }
