.products { grid-column: 1 / -1; }
.products :global(ul) { display: grid; grid-template-columns: repeat(auto-fill, minmax(max(15rem, 22%), 1fr)); gap: 0.6rem; }
.products :global(li) { min-height: 5rem; }
.picture { flex: none; display: grid; place-items: center; width: 3.2rem; height: 3.2rem; border-radius: 0.7rem; background: var(--key); font-size: 1.9rem; }
.product { flex: 1; margin-inline-start: 0.5rem; display: grid; overflow-wrap: anywhere; }

.choices { display: grid; grid-template-columns: repeat(8, minmax(0, 1fr)); gap: 0.35rem; }
.choices button { min-width: 0; height: 2.75rem; padding: 0; font-size: 1.4rem; }
.choices [aria-pressed="true"] { box-shadow: 0 0 0 2px var(--background), 0 0 0 4px var(--brass); }
.colors button { grid-column: span 2; background: var(--key); }
footer .danger { margin-inline-end: auto; }
