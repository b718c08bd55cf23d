.controls {
  position: sticky;
  top: var(--news-height);
  z-index: 2;
  display: flex;
  flex-wrap: wrap;
  gap: 8px 12px;
  align-items: center;
  padding: 10px 12px 10px 16px;
  border-bottom: 1px solid var(--border);
  background: var(--card);
}

p { flex: 1; display: grid; min-width: 11rem; margin: 0; line-height: 1.3 }
strong { font: 500 1.2rem var(--font-heading) }
small { color: var(--muted-foreground) }

.buttons {
  display: flex;
  flex-wrap: wrap;
  gap: 6px;
  justify-content: end;
  margin-inline-start: auto;
}

.primary { min-width: 10.4rem }

.to-chart { display: none }

@media (width < 960px) {
  .to-chart { display: inline-flex; min-height: 28px; font-size: 0.9rem }

  .controls {
    position: fixed;
    inset: auto 0 0;
    gap: 6px;
    padding: 8px 10px;
    border-top: 1px solid var(--border);
  }
}

@media (width < 560px) {
  p { flex-basis: 100%; display: flex; flex-wrap: wrap; gap: 0 10px; align-items: baseline }
  strong { font-size: 1.05rem }
  .to-chart { position: absolute; top: 0; right: 10px; padding-top: 7px }
  p:has(+ .to-chart) small { flex-basis: 100% }
  .buttons { flex: 1; flex-wrap: nowrap }

  /* Where there's no room for them side by side, a button's words go on two lines. */
  .buttons button {
    flex: 0 1 auto;
    padding-inline: 9px;
    font-size: 0.9rem;
    line-height: 1;
    white-space: normal;
  }

  .buttons .primary { flex-grow: 1; min-width: auto }
}
