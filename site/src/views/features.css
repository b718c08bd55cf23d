.features p {
  margin: 5px 0 0;
  color: var(--muted-foreground);
  font-size: 0.85rem;
  font-style: italic;
}
