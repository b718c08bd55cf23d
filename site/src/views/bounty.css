li {
  display: grid;
  grid-template-columns: 10.4rem minmax(1.5rem, 1fr) 3.2rem 6.2rem 3.3rem;
  gap: 6px;
  align-items: center;
  margin: 3px 0 0;
  font-size: 0.9rem;
  white-space: nowrap;
}

.sigma, .when, .pay { text-align: end }
.sigma em { color: var(--gold); font-style: normal }
.when { color: var(--muted-foreground); font-size: 0.82rem }
.when.soon { color: var(--gold) }
.confirmed :is(.when, .pay) { color: var(--found) }

.meter {
  position: relative;
  height: 6px;
  border-radius: 3px;
  background: #ffffff14;
  overflow: hidden;
}

.meter i { position: absolute; inset-block: 0; background: var(--starlight) }
.meter .planned { background: #f0c36d80 }
.confirmed .meter i { background: var(--found) }

@media (prefers-reduced-motion: no-preference) {
  .meter i { transition: width 0.4s }
}

@container (width < 450px) {
  li { grid-template-columns: minmax(0, 1fr) 3rem 5.6rem 2.8rem; gap: 2px 4px; margin-top: 7px }
  li > :global(.feature) { white-space: normal }
  .meter { grid-area: 2 / 1 / auto / -1; height: 3px }
}

/* What's planned is a line through the empty part. */
@media (forced-colors: active) {
  .meter { box-sizing: content-box; border: 1px solid CanvasText; border-radius: 0 }
  .meter i, .confirmed .meter i { background: CanvasText }
  .meter .planned, .confirmed .meter .planned { inset-block: 33%; background: Highlight }
}
