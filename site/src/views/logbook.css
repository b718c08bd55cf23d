.logbook {
  display: grid;
  grid-template-columns: minmax(0, 1fr);
  gap: 16px;
  max-width: 860px;
  margin: 10px auto 0;
  padding-inline: 8px;
}

.logbook > button { justify-self: center; color: var(--muted-foreground) }

.stats { grid-template-columns: repeat(auto-fit, minmax(8.2rem, 1fr)); column-gap: 16px }

@media (width < 560px) {
  .stats > :last-child { grid-column: 1 / -1 }
}
