.workshop { max-width: 1080px; margin: 0 auto }

.summary { margin: 12px 4px; color: var(--muted-foreground); text-align: center }
.summary strong { color: var(--gold); font-weight: 500 }

.parts {
  display: grid;
  grid-template-columns: repeat(auto-fit, minmax(min(19rem, 100%), 1fr));
  gap: 14px;
  align-items: start;
}

h2 { margin: 12px 16px 0; font-size: 1.35rem }
section > p { margin: 0 16px 10px; color: var(--muted-foreground); font-size: 0.88rem }

ol { margin: 0; padding: 0; list-style: none }

li {
  display: flex;
  gap: 10px;
  align-items: center;
  justify-content: space-between;
  margin: 0;
  padding: 9px 16px;
  border-top: 1px solid var(--border);
  color: var(--muted-foreground);
}

li > div { display: grid; line-height: 1.3 }
li strong { font-weight: 500 }
li small { font-size: 0.8rem }
li em { color: var(--gold); font-size: 0.85rem; font-style: normal }
li button, .in-use { flex: none }

.fitted, .next { color: var(--foreground) }
.fitted { background: #1a2342 }
.in-use { display: flex; gap: 4px; align-items: center; color: var(--found); font-size: 0.88rem }
