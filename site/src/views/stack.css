.stack-panel { container-type: inline-size }

.frame { position: relative; background: #000; overflow: hidden }

.heading { position: relative; padding: 6px 16px }

hgroup { margin: 0 }
hgroup h2 { font-size: 1.3rem; line-height: 1.15 }
hgroup p { margin: 0; color: var(--muted-foreground); font-size: 0.82rem; line-height: 1.25 }

.labels { position: absolute; top: 8px; right: 16px; margin: 0; font-size: 0.85rem }

.static {
  position: absolute;
  bottom: 10px;
  left: 50%;
  translate: -50%;
  margin: 0;
  padding: 4px 12px;
  border-radius: 99px;
  background: #000b;
  font-size: 0.85rem;
  white-space: nowrap;
}

.figures {
  display: grid;
  grid-template-columns: 1fr 1.2fr 1.2fr;
  gap: 8px;
  margin: 0;
  padding: 9px 16px;
}

.figures dt { color: var(--muted-foreground); font-size: 0.78rem; font-weight: 400 }
.figures dd { margin: 0; font-size: 1.1rem; white-space: nowrap }
.figures em { color: var(--gold); font-style: normal }
