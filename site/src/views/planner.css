.planner { padding: 4px 0 10px; container-type: inline-size }

.line {
  display: grid;
  grid-template-columns: 13rem minmax(0, 1fr) var(--stepper, 7.4rem);
  gap: 10px;
  align-items: center;
  padding: 3px 12px;
}

.target.selected { background: #1a2342; box-shadow: inset 3px 0 var(--gold) }

.name {
  display: grid;
  grid-template-columns: 48px minmax(0, 1fr);
  gap: 10px;
  align-items: center;
  text-align: start;
}

.name :global(canvas) { border-radius: 4px }
.name > span { display: grid; line-height: 1.2 }
.name strong, .name small { overflow: hidden; text-overflow: ellipsis; white-space: nowrap }
.name strong { font-weight: 500 }
.name small { color: var(--muted-foreground); font-size: 0.78rem }
.name .complete { color: var(--found) }
.name .supernova { color: var(--supernova); font-weight: 600; white-space: normal }
.supernova span { font-weight: 400; white-space: nowrap }

.name em { color: var(--gold); font-style: normal }

.stepper { display: flex; align-items: center; justify-content: space-between }

/* It's no higher than the row with a figure, and takes just the width that the buttons leave. */
.stepper > div {
  flex: 1;
  display: grid;
  justify-content: center;
  min-width: 0;
  line-height: 1.1;
  text-align: center;
}

.expected { color: var(--found); font-size: 0.78rem; white-space: nowrap }
.booked { color: var(--muted-foreground); font-size: 0.9rem; white-space: nowrap }
.booked.some { color: var(--gold); font-weight: 600 }

.axis { align-items: end; color: var(--muted-foreground); font-size: 0.78rem }
.moon-name { text-align: end; line-height: 1 }
.hours { display: flex; padding-top: 24px }
.hours span { position: relative; flex: 1; height: 6px; margin-bottom: 2px; background: #080b16 }
.hours .moonlit { background: rgb(226 232 245 / calc(0.12 + var(--lit) * 0.008)) }
.hours time { position: absolute; bottom: 8px; translate: -50% 0 }

.absent {
  display: flex;
  flex-wrap: wrap;
  gap: 2px 12px;
  margin: 10px 12px 0;
  color: var(--muted-foreground);
  font-size: 0.85rem;
}

.absent button { color: inherit; font-size: inherit }

@container (width < 700px) {
  .line { grid-template-columns: 11.4rem minmax(0, 1fr) var(--stepper, 6.4rem); gap: 6px }
}

/* On a narrow screen each strip gets a line of its own, so that a finger can hit a half hour. */
@container (width < 540px) {
  .line {
    grid-template-columns: minmax(0, 1fr) var(--stepper, 7.4rem);
    gap: 4px 10px;
    padding-block: 6px;
  }

  .line > :global(:nth-child(2)) { grid-area: 2 / 1 / auto / -1 }
  .moon-name { text-align: start }
  .hours { padding-top: 18px }

  /* A time at dusk is centered as far as the margin allows, which keeps it clear of the next. */
  .hours span:first-child time { translate: -9px 0 }
}

/* A touch screen's buttons are larger, and the figure between them needs the same room. That comes
   from the bars, or on a narrow screen from the gap beside the name, and never from a name. */
@media (pointer: coarse) {
  .line { --stepper: 7.8rem }

  @container (width < 540px) {
    .line { column-gap: calc(10px - 0.4rem) }
  }

  /* This is where the bars are shortest, so the times would run together. */
  @container (540px <= width < 565px) {
    .hours time { font-size: 0.68rem }
  }
}

@media (forced-colors: active) {
  /* The name that's on show is filled with the theme's own color. */
  .selected .name * { color: inherit }
  .hours span { border-bottom: 1px solid CanvasText }
  .hours .moonlit { background: CanvasText }
}
