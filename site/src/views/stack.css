.stack-panel { container-type: inline-size }

.frame { position: relative; background: #000; overflow: hidden }

.heading { position: relative; padding: 6px 16px }

hgroup { margin: 0 }
hgroup h2 { font-size: 1.3rem; line-height: 1.15 }
hgroup p { margin: 0; color: var(--muted-foreground); font-size: 0.82rem; line-height: 1.25 }

.labels { position: absolute; top: 8px; right: 16px; margin: 0; font-size: 0.85rem }

.static {
  position: absolute;
  bottom: 10px;
  left: 50%;
  translate: -50%;
  margin: 0;
  padding: 4px 12px;
  border-radius: 99px;
  background: #000b;
  font-size: 0.85rem;
  white-space: nowrap;
}

.figures {
  display: grid;
  grid-template-columns: 1fr 1.2fr 1.2fr;
  gap: 8px;
  margin: 0;
  padding: 9px 16px;
}

.figures dt { color: var(--muted-foreground); font-size: 0.78rem; font-weight: 400 }
.figures dd { margin: 0; font-size: 1.1rem; white-space: nowrap }
.figures em { color: var(--gold); font-style: normal }

.features, .prints { padding: 9px 16px 11px; border-top: 1px solid var(--border) }
h3 { margin: 0; font-size: 1.08rem }

h3 small {
  margin-inline-start: 10px;
  color: var(--muted-foreground);
  font: 0.78rem var(--font-sans);
}

ul, ol { margin: 0; padding: 0; list-style: none }

.features li {
  display: grid;
  grid-template-columns: 10.4rem minmax(1.5rem, 1fr) 3.2rem 6.2rem 3.3rem;
  gap: 6px;
  align-items: center;
  margin: 3px 0 0;
  font-size: 0.9rem;
  white-space: nowrap;
}

.features p {
  margin: 5px 0 0;
  color: var(--muted-foreground);
  font-size: 0.85rem;
  font-style: italic;
}

.sigma, .when, .pay { text-align: end }
.when { color: var(--muted-foreground); font-size: 0.82rem }
.when.soon { color: var(--gold) }
.confirmed :is(.when, .pay) { color: var(--found) }

.meter {
  position: relative;
  height: 6px;
  border-radius: 3px;
  background: #ffffff14;
  overflow: hidden;
}

.meter i { position: absolute; inset-block: 0; background: var(--starlight) }
.meter .planned { background: #f0c36d80 }
.confirmed .meter i { background: var(--found) }

@media (prefers-reduced-motion: no-preference) {
  .meter i { transition: width 0.4s }
}

.pursuit { background: #ff9fd60d }
.pursuit h3 { color: var(--supernova) }
.pursuit li { grid-template-columns: auto minmax(1.5rem, 1fr) auto 6.2rem 3.3rem }
.pursuit em { color: var(--gold); font-style: normal }
.pursuit .curve { grid-template-columns: minmax(0, 1fr) auto 3.3rem }
.curve small { margin-inline-start: 10px; color: var(--muted-foreground) }
.lost .pay { color: var(--muted-foreground); text-decoration: line-through }

.nights { grid-column: 1 / -1; display: grid; grid-template-columns: repeat(3, 1fr); gap: 6px }

.nights > span {
  display: flex;
  gap: 3px;
  align-items: center;
  justify-content: center;
  border: 1px solid var(--border);
  border-radius: 6px;
  font-size: 0.8rem;
}

.nights .done { color: var(--found) }
.nights .missed { color: var(--muted-foreground) }

.prints { display: grid; grid-template-columns: 1fr auto; gap: 8px; align-items: center }
.prints ol { grid-column: 1 / -1; display: grid; grid-template-columns: repeat(5, 1fr); gap: 6px }

.prints li {
  display: grid;
  align-content: space-between;
  margin: 0;
  padding: 4px 2px;
  border: 1px solid var(--border);
  border-radius: 6px;
  color: var(--muted-foreground);
  text-align: center;
  line-height: 1.3;
}

.prints li small { color: inherit; font-size: 0.74rem }
.prints li span { margin-inline-start: 0.3em }

.prints strong {
  display: flex;
  gap: 3px;
  align-items: center;
  justify-content: center;
  font-size: 0.9rem;
  font-weight: 500;
}

.prints .ready { border-color: var(--gold); color: var(--gold) }
.prints .sold strong { color: var(--found) }

@container (width < 450px) {
  .features li {
    grid-template-columns: minmax(0, 1fr) 3rem 5.6rem 2.8rem;
    gap: 2px 4px;
    margin-top: 7px;
  }

  .pursuit li { grid-template-columns: minmax(0, 1fr) auto auto 2.8rem; column-gap: 8px }
  .curve small { display: block; margin: 0; line-height: 1 }
  .pursuit .curve { grid-template-columns: minmax(0, 1fr) auto 2.8rem }
  .feature { white-space: normal }
  .meter { grid-area: 2 / 1 / auto / -1; height: 3px }
  h3 small, .prints li span { display: block; margin: 0 }
}

/* What's planned is a line through the empty part. */
@media (forced-colors: active) {
  .meter { box-sizing: content-box; border: 1px solid CanvasText; border-radius: 0 }
  .meter i, .confirmed .meter i { background: CanvasText }
  .meter .planned, .confirmed .meter .planned { inset-block: 33%; background: Highlight }
}
