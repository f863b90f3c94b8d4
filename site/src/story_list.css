.candidates { display: grid; gap: .75rem }
.candidates > :global(*) { margin: 0 }
.candidates > :global([role=tabpanel]) { padding-top: 0 }
.candidates > header { display: flex; flex-wrap: wrap; align-items: center; justify-content: space-between; gap: .75rem }
.stories { margin: 0; padding: 0; list-style: none }
.stories > :global(li:first-child) { border-top: 0 }
