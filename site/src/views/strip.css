.strip { display: flex; height: 34px; cursor: pointer; touch-action: pan-y; user-select: none }

span {
  flex: 1;
  display: flex;
  align-items: end;
  margin-inline: 1px;
  border-radius: 3px;
  overflow: hidden;
  background: #ffffff0d;
}

span.down {
  background: none;
  box-shadow: inset 0 -1px var(--border);
  border-radius: 0;
  cursor: default;
}

i { flex: 1; min-height: 2px; background: var(--starlight); opacity: 0.62 }

.taken i { opacity: 0.3 }
.mine { background: #f0c36d4d }
.mine i { background: var(--gold); opacity: 1 }
.past { opacity: 0.4 }

/* The ring goes round the half hour that the keyboard is on, and not the whole row. */
.strip:focus-visible { outline: none; box-shadow: none }
.strip:focus-visible .cursor { outline: 2px solid var(--foreground); opacity: 1 }

@media (hover: hover) {
  span:not(.down, .past):hover { outline: 1px solid var(--gold) }
}
