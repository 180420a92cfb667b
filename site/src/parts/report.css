.overlap { margin: 0; padding: 0.4rem 0.6rem; border: 2px solid; color: #a5281b; }
.overlap strong { display: block; }
