label { align-self: start; user-select: none; }
span { font-weight: 600; }
small { color: #c5d8d0; }
