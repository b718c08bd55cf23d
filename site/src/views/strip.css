.strip { display: flex; height: 34px; cursor: pointer; touch-action: pan-y; user-select: none }

span {
  flex: 1;
  display: flex;
  align-items: end;
  margin-inline: 1px;
  border-radius: 3px;
  overflow: hidden;
  background: #ffffff0d;
}

span.down {
  background: none;
  box-shadow: inset 0 -1px var(--border);
  border-radius: 0;
  cursor: default;
}

i { flex: 1; min-height: 2px; background: var(--starlight); opacity: 0.62 }

.taken i { opacity: 0.3 }
.mine { background: #f0c36d4d }
.mine i { background: var(--gold); opacity: 1 }
.past { opacity: 0.4 }

/* The ring goes round the half hour that the keyboard is on, and not the whole row. */
.strip:focus-visible { outline: none; box-shadow: none }
.strip:focus-visible .cursor { outline: 2px solid var(--foreground); opacity: 1 }

@media (hover: hover) {
  span:not(.down, .past):hover { outline: 1px solid var(--gold) }
}

/* A theme's few colors may be much alike, so each state has a shape too. The target's own half hour
   is framed, another's is striped in a dashed frame, and one that has gone by is thin. */
@media (forced-colors: active) {
  .strip { forced-color-adjust: none }
  span, span.down { border-radius: 0; background: none; box-shadow: none }
  i { background: color-mix(in srgb, CanvasText 48%, Canvas); opacity: 1 }

  .mine { background: none; box-shadow: inset 0 0 0 1px Highlight }
  .mine i { background: Highlight }
  .taken:where(:not(.down, .past)) { outline: 1px dashed CanvasText; outline-offset: -1px }

  .taken i {
    border-top: 1px solid CanvasText;
    background: repeating-linear-gradient(45deg, CanvasText 0 1.5px, Canvas 0 4.5px);
    opacity: 1;
  }

  .past { opacity: 1 }
  .past.mine { box-shadow: inset 0 2px Highlight }
  .past i { margin-inline: 35%; border: 0; background: GrayText }

  .strip:focus-visible .cursor { outline-color: CanvasText; outline-offset: 1px }

  @media (hover: hover) {
    span:not(.down, .past):hover { outline-color: Highlight; outline-offset: 0 }
  }
}
