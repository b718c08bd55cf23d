.logbook {
  display: grid;
  grid-template-columns: minmax(0, 1fr);
  gap: 16px;
  max-width: 860px;
  margin: 10px auto 0;
  padding-inline: 8px;
}

.logbook > button { justify-self: center; color: var(--muted-foreground) }
