.log { max-height: 34rem; font-size: 1rem }
.log :global(td) { white-space: normal; overflow-wrap: anywhere }
.log :global(td:first-child) { white-space: nowrap }
