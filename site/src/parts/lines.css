ul { display: grid; grid-template-columns: minmax(0, 1fr) auto; margin: 0; padding: 0; list-style: none; }
li { display: grid; grid-column: span 2; grid-template-columns: subgrid; align-items: center; min-height: 1.7rem; }
li :global(button) { width: 2.6rem; height: 2.6rem; margin-inline: 0.3rem -0.6rem; color: #a5281b; }
.line { display: flex; align-items: baseline; gap: 0.5rem; }
.item { flex: 1; }
.price, b { white-space: nowrap; }
.voided { color: #a5281b; }
.voided :is(.item, .price) { text-decoration: line-through; }
b { padding: 0 0.25rem; border: 1.5px solid; border-radius: 0.2rem; font-size: 0.7rem; rotate: -4deg; }
