.prints { display: grid; grid-template-columns: 1fr auto; gap: 8px; align-items: center }
.prints ol { grid-column: 1 / -1; display: grid; grid-template-columns: repeat(5, 1fr); gap: 6px }

.prints li {
  display: grid;
  align-content: space-between;
  margin: 0;
  padding: 4px 2px;
  border: 1px solid var(--border);
  border-radius: 6px;
  color: var(--muted-foreground);
  text-align: center;
  line-height: 1.3;
}

.prints li small { color: inherit; font-size: 0.74rem }
.prints li span { margin-inline-start: 0.3em }

.prints strong {
  display: flex;
  gap: 3px;
  align-items: center;
  justify-content: center;
  font-size: 0.9rem;
  font-weight: 500;
}

.prints .ready { border-color: var(--gold); color: var(--gold) }
.prints .sold strong { color: var(--found) }

@container (width < 450px) {
  .prints li span { display: block; margin: 0 }
}
