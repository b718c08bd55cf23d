.controls {
  position: sticky;
  top: var(--news-height);
  z-index: 2;
  display: flex;
  flex-wrap: wrap;
  gap: 8px 12px;
  align-items: center;
  padding: 10px 12px 10px 16px;
  border-bottom: 1px solid var(--border);
  background: var(--card);
}

/* It keeps a line for the total, and is too wide for the other two to wrap while that's there. */
p {
  flex: 1;
  display: grid;
  align-content: center;
  min-width: 12.5rem;
  min-height: 3.1lh;
  margin: 0;
  line-height: 1.3;
}

strong { font: 500 1.2rem var(--font-heading) }
small { color: var(--muted-foreground) }
.total { color: var(--found) }

.buttons {
  display: flex;
  flex-wrap: wrap;
  gap: 6px;
  justify-content: end;
  margin-inline-start: auto;
}

.primary { min-width: 10.4rem }

/* Clear takes the place of Sleep instead as the total comes, and is as wide, so nothing moves. */
.opt-out { width: 7.4rem }

.to-chart { display: none }

@media (width < 960px) {
  .to-chart { display: inline-flex; min-height: 28px; font-size: 0.9rem }

  .controls {
    position: fixed;
    inset: auto 0 0;
    gap: 6px;
    padding: 8px 10px;
    border-top: 1px solid var(--border);
  }
}

@media (width < 560px) {
  p {
    flex-basis: 100%;
    display: flex;
    flex-wrap: wrap;
    gap: 0 10px;
    align-content: start;
    align-items: baseline;
  }

  /* Without Go to the chart, the first two share a line. Dawn has no total, and covers less. */
  .running p { min-height: 2.1lh }
  .dawn p { min-height: 0 }

  strong { font-size: 1.05rem }
  .to-chart { position: absolute; top: 0; right: 10px; padding-top: 7px }
  p:has(+ .to-chart) small, .total { flex-basis: 100% }
  .buttons { flex: 1; flex-wrap: nowrap }

  /* Where there's no room for them side by side, a button's words go on two lines. */
  .buttons button {
    flex: 0 1 auto;
    padding-inline: 9px;
    font-size: 0.9rem;
    line-height: 1;
    white-space: normal;
  }

  .buttons .opt-out { width: clamp(3.25rem, 100vw - 16.8rem, 6.4rem); padding-inline: 0 }
  .buttons .primary { flex-grow: 1; min-width: auto }
}
