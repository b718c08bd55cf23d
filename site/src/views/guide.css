.guide { width: min(900px, 96vw); max-width: none; padding: 26px 28px 22px }

h2 { margin: 0; font-size: clamp(1.6rem, 5vw, 2.4rem); font-style: italic; text-align: center }
.lead { margin: 4px 0 18px; color: var(--muted-foreground); font-size: 1.05rem; text-align: center }

.exposures { display: grid; grid-template-columns: repeat(4, 1fr); gap: 8px; margin: 0 }
figure { margin: 0 }
figure :global(canvas) { border-radius: 8px }
figcaption { margin-top: 5px; color: var(--foreground); text-align: center }
figcaption small { margin-inline-start: 8px; color: var(--gold) }

ol {
  display: grid;
  grid-template-columns: repeat(2, 1fr);
  gap: 12px 24px;
  margin: 22px 0;
  padding: 0;
  list-style: none;
}

li { margin: 0; color: var(--muted-foreground); font-size: 0.92rem }
li strong { display: block; color: var(--foreground); font: 500 1.2rem/1.5 var(--font-heading) }

footer {
  display: flex;
  flex-wrap: wrap;
  gap: 10px;
  align-items: end;
  justify-content: end;
  margin: 0;
}

@media (width < 640px) {
  .guide { padding: 18px 16px 0 }
  .exposures { grid-template-columns: 1fr 1fr }
  ol { grid-template-columns: 1fr; margin-block: 14px }

  /* Its button has the focus, and would otherwise scroll the title out of sight. */
  footer { position: sticky; bottom: 0; padding: 10px 0 18px; background: inherit }
}
