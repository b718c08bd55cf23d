.panorama {
  /* How far down the night's number, the date and the clock reach. */
  --heading-foot: calc(12px + 2.45rem);

  position: relative;
  container-type: inline-size;
  overflow: hidden;
  text-shadow: 0 1px 3px #000;
}

h2, time { position: absolute; top: 10px; margin: 0; pointer-events: none }
h2 { left: 16px; font-size: 1.3rem; line-height: 1.15 }
h2 small { display: block; color: #c3cbe4; font: 0.82rem/1.15 var(--font-sans) }
time { right: 16px; font: 1.3rem var(--font-heading) }

.compass {
  position: absolute;
  bottom: 0;
  translate: -50%;
  color: var(--muted-foreground);
  font-size: 0.62rem;
  line-height: 1.3;
  letter-spacing: 0.1em;
  text-transform: uppercase;
}

.east { left: 21% }
.west { left: 79% }

.marker {
  position: absolute;
  top: var(--y);
  left: var(--x);
  width: 24px;
  height: 24px;
  translate: -50% -50%;
  cursor: pointer;
}

.marker::before {
  content: "";
  position: absolute;
  inset: 7px;
  border: 1px solid #a9c0f5;
  border-radius: 50%;
  background: #a9c0f533;
}

.marker.selected { z-index: 1 }
.marker.selected::before { inset: 5px; border: 2px solid var(--gold) }

/* A name goes above its marker if it fits under the ceiling there, and otherwise below both. The
   ceiling is the heading's foot near either side, and the top of the sky between them. Multiplying
   by 1000 makes a clamp pick one end or the other. */
.marker span {
  --near-side: max(15rem - var(--x), var(--x) - (100cqw - 9rem));
  --ceiling: clamp(0px, var(--near-side) * 1000, var(--heading-foot));
  --above: calc(var(--y) - 10px - 1lh);
  --below: max(var(--y) + 7px, var(--ceiling));
  --top: clamp(var(--above), var(--above) + (var(--ceiling) - var(--above)) * 1000, var(--below));

  display: none;
  position: absolute;
  top: calc(50% + var(--top) - var(--y));
  left: 50%;
  translate: clamp(2px - var(--x), -50%, 100cqw - var(--x) - 100% - 2px);
  padding: 0 3px;
  border-radius: 4px;
  background: #080b16b3;
  font-size: 0.76rem;
  line-height: 1.15;
  white-space: nowrap;
  pointer-events: none;
}

.marker:hover span, .marker.selected span { display: block }
.marker.selected span { color: var(--gold) }

@media (width < 600px) {
  .panorama { --heading-foot: calc(6px + 1.95rem) }
  h2, time { top: 5px; font-size: 1rem }
  h2 { left: 10px }
  h2 small { font-size: 0.68rem }
  .compass { display: none }
}
