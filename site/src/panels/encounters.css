.encounters :global(:is(td, th)) { padding: 0.3rem 0.35rem; height: auto; font-size: 0.82rem; }
.risk { color: var(--tone-color); font-weight: 600; }
.ship-link { color: var(--ink); font-size: inherit; text-decoration: underline; text-decoration-color: #4a667d; }
.ship-link[aria-current="true"] { color: var(--primary-text); font-weight: 700; }
.shoal-warning { color: var(--shoal); font-size: 0.82rem; font-weight: 600; }

/* Its height is fixed, so that the buttons below stay put as encounters come and go. */
.encounters { height: clamp(11rem, 31dvh, 22rem); overflow-y: auto; grid-auto-rows: max-content; }

@media (width < 56rem) { .encounters { height: 11.5rem; } }
