ol { outline: none }

li {
  display: grid;
  gap: 0.35rem;
  margin-bottom: 2px;
  padding: 0.35rem 0 0.35rem 0.75rem;
  border-left: 6px solid var(--ribbon);
}

li p { font-size: 1.1rem; line-height: 1.25; overflow-wrap: anywhere }
small { display: block }
.late small { color: var(--ribbon) }
