.wall {
  display: grid;
  grid-template-columns: repeat(auto-fill, minmax(clamp(9.5rem, 20vw, 16rem), 1fr));
  gap: 14px;
  margin: 0;
  padding: 0;
  list-style: none;
}

.wall li { display: grid; margin: 0 }

.wall button {
  display: grid;
  gap: 0;
  align-content: start;
  justify-content: stretch;
  width: 100%;
  padding: 0 0 9px;
  background: var(--card);
  border: 1px solid var(--border);
  border-radius: 10px;
  text-align: start;
}

.wall button:hover { border-color: var(--gold) }
.wall strong { margin: 8px 12px 0; font: 500 1.1rem var(--font-heading) }
.wall small { margin: 0 12px; color: var(--muted-foreground) }

.blank {
  display: grid;
  place-items: center;
  min-height: 8rem;
  margin: 0;
  padding: 12px;
  border: 1px dashed var(--border);
  border-radius: 10px;
  color: var(--muted-foreground);
  font-size: 0.88rem;
  text-align: center;
}

.closeup {
  width: min(960px, 96vw, (100dvh - 170px) * 4 / 3);
  min-width: min(20rem, 96vw);
  max-width: none;
  padding: 0;
  gap: 0;
}

.label {
  display: flex;
  flex-wrap: wrap;
  gap: 8px;
  align-items: center;
  justify-content: end;
  margin: 0;
  padding: 12px 16px;
}

hgroup { flex: 1 1 16rem; margin: 0 }
hgroup h2 { font-size: 1.4rem }
hgroup p { margin: 0; font-size: 0.86rem }
hgroup .found { color: var(--found) }
