@import "stet/look";

@palette { color: #f0c36d; gray: cool }

html.dark {
  --background: #080b16;
  --card: #10162a;
  --popover: #151c34;
  --secondary: #232c4c;
  --muted: #1a2240;
  --accent: #283358;
  --border: #242d4a;
  --foreground: #e9ecf6;
  --muted-foreground: #9ba6c6;
  --gold: #f0c36d;
  --starlight: #6f93e0;
  --found: #7fdcb4;
  --supernova: #ff9fd6;
  --font-heading: "Iowan Old Style", "Palatino Linotype", Palatino, Georgia, "Liberation Serif", serif;
  --font-size: 15px;
  --news-height: 2.3rem;
  font-variant-numeric: tabular-nums;
}

/* A scroll bar that came or went with a taller picture would move the chart sideways. */
:root:has(.tonight) { overflow-y: scroll }
:root:has(:modal) { overflow: hidden }

h1, h2, h3 { font-family: var(--font-heading); font-weight: 500; letter-spacing: 0 }

/* Whatever is scrolled into view stops below the news. */
main * { scroll-margin-top: var(--news-height) }

canvas { display: block; width: 100%; height: auto }

.panel {
  background: var(--card);
  border: 1px solid var(--border);
  border-radius: 12px;
  overflow: clip;
}

/* The Gallery's toast keeps clear of its dialog's buttons. */
.toasts { --toasts-inset: auto auto 1rem 1rem }

@media (width < 960px) {
  .toasts { --toasts-inset: auto 0.5rem 6.5rem auto }
}
