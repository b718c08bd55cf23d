div { padding: 9px 16px 11px; border-top: 1px solid var(--border) }
div > :global(:is(ul, ol)) { margin: 0; padding: 0; list-style: none }
h3 { margin: 0; font-size: 1.08rem }

h3 small {
  margin-inline-start: 10px;
  color: var(--muted-foreground);
  font: 0.78rem var(--font-sans);
}

@container (width < 450px) {
  h3 small { display: block; margin: 0 }
}
