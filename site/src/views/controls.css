.controls { display: flex; flex-wrap: wrap; gap: 8px 12px; align-items: center; padding: 10px 12px 10px 16px; border-bottom: 1px solid var(--border); background: var(--card) }

p { flex: 1; display: grid; min-width: 11rem; margin: 0; line-height: 1.3 }
strong { font: 500 1.2rem var(--font-heading) }
small { color: var(--muted-foreground) }

.buttons { display: flex; flex-wrap: wrap; gap: 6px; justify-content: end; margin-inline-start: auto }
.primary { min-width: 10.4rem }
