.courts { display: grid; gap: 8px; margin: 12px 0 0; padding: 0; list-style: none }
.courts li { margin: 0 }
.courts button {
  display: grid;
  grid-template-columns: 1fr auto;
  gap: 2px 8px;
  align-items: baseline;
  width: 100%;
  padding: 9px 12px;
  border: 2px solid var(--rule);
  border-radius: 10px;
  background: white;
  color: var(--ink);
  text-align: left;
}
.courts button:hover { border-color: var(--ink) }
.courts [aria-current="true"] { border-color: var(--ink); box-shadow: 0 0 0 3px var(--brass) }
.courts strong { font: 700 1.2rem var(--font-heading) }
.courts span { grid-column: 1 / -1 }
