.news {
  position: sticky;
  top: 0;
  z-index: 3;
  display: flex;
  gap: 8px;
  align-items: center;
  height: var(--news-height);
  background: var(--background);
  font-size: 0.9rem;
  line-height: 1rem;
}

.news p { margin: 0 }
.quiet { color: var(--muted-foreground) }
.news button { flex: none; height: 100%; font-size: inherit; line-height: inherit }

/* Older news that doesn't fit beside the latest wraps out of sight. */
[role="log"] {
  flex: 1;
  display: flex;
  flex-wrap: wrap;
  gap: 0 20px;
  min-width: 0;
  height: 100%;
  overflow: clip;
}

[role="log"] p { display: flex; align-items: center; height: 100% }
[role="log"] p:first-child { color: var(--found) }

[role="log"] span {
  display: -webkit-box;
  -webkit-box-orient: vertical;
  -webkit-line-clamp: 2;
  padding-inline-start: 7px;
  border-inline-start: 2px solid var(--found);
  overflow: hidden;
}

@media (prefers-reduced-motion: no-preference) {
  [role="log"] p { animation: arrive 1.5s ease-out }
}

@keyframes arrive { from { background: #7fdcb455 } }

header { display: flex; align-items: center; justify-content: space-between }
h2 { margin: 0 }

@media (width < 560px) {
  .news { font-size: 0.8rem }
}
