.pursuit { background: #ff9fd60d }
.pursuit :global(h3) { color: var(--supernova) }
.pursuit :global(li) { grid-template-columns: auto minmax(1.5rem, 1fr) auto 6.2rem 3.3rem }
.pursuit .curve { grid-template-columns: minmax(0, 1fr) auto 3.3rem }
.curve small { margin-inline-start: 10px; color: var(--muted-foreground) }
.lost :global(.pay) { color: var(--muted-foreground); text-decoration: line-through }

.nights { grid-column: 1 / -1; display: grid; grid-template-columns: repeat(3, 1fr); gap: 6px }

.nights > span {
  display: flex;
  gap: 3px;
  align-items: center;
  justify-content: center;
  border: 1px solid var(--border);
  border-radius: 6px;
  font-size: 0.8rem;
}

.nights .done { color: var(--found) }
.nights .missed { color: var(--muted-foreground) }

@container (width < 450px) {
  .pursuit :global(li) { grid-template-columns: minmax(0, 1fr) auto auto 2.8rem; column-gap: 8px }
  .pursuit .curve { grid-template-columns: minmax(0, 1fr) auto 2.8rem }
  .curve small { display: block; margin: 0; line-height: 1 }
}
