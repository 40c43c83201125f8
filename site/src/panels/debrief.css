h3 { margin: 0; font: 1.6rem/1.2 var(--font-chart); }
.clean { color: var(--clear); }
p { font-size: 0.82rem; }
.aground { color: var(--shoal); font-weight: 600; }
.finding { display: grid; gap: 0.5rem; padding: 0.5rem 0.75rem; border: 1px solid var(--rule); border-radius: var(--radius); background: var(--night); }
.title { display: flex; justify-content: space-between; gap: 0.5rem; width: 100%; font-size: 0.82rem; }
.title span { color: var(--close); white-space: nowrap; }
