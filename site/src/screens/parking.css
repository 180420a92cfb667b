.rail { flex: none; display: flex; align-items: center; gap: 0.7rem; padding-bottom: 0.3rem; border-top: 0.3rem solid #8d9592; overflow-x: auto; }
.rail h2 { font-size: 1rem; }

.slip {
  flex: none;
  display: grid;
  grid-template-columns: minmax(0, 1fr);
  gap: 0;
  width: 12rem;
  padding: 0.5rem 0.7rem;
  border-radius: 0 0 0.3rem 0.3rem;
  background: var(--paper);
  color: #26221b;
  font: 0.85rem/1.4 var(--font-roll);
}

.slip > * { overflow: hidden; text-overflow: ellipsis; white-space: nowrap; }
