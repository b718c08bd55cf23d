.panorama { position: relative; overflow: hidden; text-shadow: 0 1px 3px #000 }

h2, time { position: absolute; top: 10px; margin: 0; pointer-events: none }
h2 { left: 16px; font-size: 1.3rem; line-height: 1.15 }
h2 small { display: block; color: #c3cbe4; font: 0.82rem var(--font-sans) }
time { right: 16px; font: 1.3rem var(--font-heading) }

.compass {
  position: absolute;
  bottom: 0;
  translate: -50%;
  color: var(--muted-foreground);
  font-size: 0.62rem;
  line-height: 1.3;
  letter-spacing: 0.1em;
  text-transform: uppercase;
}

.east { left: 21% }
.west { left: 79% }

.marker { position: absolute; width: 24px; height: 24px; translate: -50% -50%; cursor: pointer }

.marker::before {
  content: "";
  position: absolute;
  inset: 7px;
  border: 1px solid #a9c0f5;
  border-radius: 50%;
  background: #a9c0f533;
}

.marker.selected { z-index: 1 }
.marker.selected::before { inset: 5px; border: 2px solid var(--gold) }

.marker span {
  display: none;
  position: absolute;
  bottom: 20px;
  left: 50%;
  translate: -50%;
  font-size: 0.76rem;
  white-space: nowrap;
  pointer-events: none;
}

.marker:hover span, .marker.selected span { display: block }
.marker.selected span { color: var(--gold) }

@media (width < 600px) {
  h2, time { top: 5px; font-size: 1rem }
  h2 { left: 10px }
  h2 small { font-size: 0.68rem }
  .compass { display: none }
}
