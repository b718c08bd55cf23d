.circle { position: absolute; aspect-ratio: 1; translate: -50% -50%; pointer-events: none }

.circle::before {
  content: "";
  position: absolute;
  inset: 0;
  border: 1px solid #7fdcb4b0;
  border-radius: 50%;
}

/* A label, and the tie that runs from it back to its circle. */
.circle :is(span, i) { position: absolute; top: var(--anchor-y); left: var(--anchor-x) }
.circle i { height: 1px; background: var(--found); transform-origin: 0 50% }

/* Even with enlarged text, a label fits on one of the lines of art/labels.stet. */
.circle span {
  padding: 0 5px;
  border-radius: 4px;
  background: #000a;
  color: var(--found);
  font-size: min(0.74rem, 3.8cqw);
  line-height: 1.4;
  white-space: nowrap;
}

@media (prefers-reduced-motion: no-preference) {
  .circle { animation: fade-in 0.6s ease-out }
  .circle::before { animation: close-in 0.6s ease-out }
}

@keyframes fade-in { from { opacity: 0 } }
@keyframes close-in { from { scale: 2.2 } }
