.page { max-width: 1480px; margin: 0 auto; padding: 0 18px 24px }

header { display: flex; flex-wrap: wrap; gap: 4px 28px; align-items: center; padding: 5px 0 0 }
h1 { margin: 0; font-size: 1.5rem; font-style: italic }

.standing { display: flex; gap: 22px; margin: 0 0 0 auto; text-align: end; line-height: 1.2 }
.standing dt { color: var(--muted-foreground); font-size: 0.74rem; font-weight: 400 }
.standing dd { margin: 0; font-size: 1.15rem }
.cash { color: var(--gold) }

/* views/presses.stet sets --headroom, to hold the chart still. */
.tonight {
  display: grid;
  grid-template-columns: minmax(0, 5fr) minmax(0, 7fr);
  gap: 16px;
  align-items: start;
  padding-top: var(--headroom);
}

/* The picture's panel sticks under the news. A window that's too short for it lets it scroll on by
   the difference, to bring its foot into view. The panel is 780px high with five features in a
   window that's 1366px wide, and a supernova adds 120px. These heights are a little more. */
.picture {
  --panel-height: 800px;
  position: sticky;
  top: calc(var(--news-height) + min(0px, 100dvh - var(--panel-height)));
}

.picture:has(:global(.pursuit)) { --panel-height: 920px }

header :global([role="tablist"]) { margin: 0; border: 0; box-shadow: none }
main :global([role="tabpanel"]) { margin: 0; padding: 0 }

.lamp {
  display: inline-block;
  width: 8px;
  height: 8px;
  border-radius: 50%;
  background: var(--gold);
  box-shadow: 0 0 8px var(--gold);
}

.keys {
  flex: 1;
  max-width: 24rem;
  margin: 0 auto 0 0;
  border: 0;
  color: var(--muted-foreground);
  font-size: 0.88rem;
}

.alert { margin: 0 0 12px }

.finale {
  display: flex;
  flex-wrap: wrap;
  gap: 10px 20px;
  align-items: center;
  justify-content: space-between;
  margin: 0 0 14px;
  padding: 14px 20px;
  border-color: var(--gold);
  background: linear-gradient(100deg, #3a2d16, var(--card) 70%);
}

.finale h2 { margin: 0; color: var(--gold); font-size: 1.6rem }
.finale p { margin: 0 }

/* In one column, the picture comes first, and the controls float at the foot of the window. */
@media (width < 960px) {
  .page { max-width: 680px; padding: 0 8px 130px }
  header { gap: 2px 8px }
  h1 { flex: 1; font-size: clamp(1.05rem, 4.6vw, 1.5rem); line-height: 1.1 }
  header :global([role="tablist"]) { order: 1; width: 100%; justify-content: space-around }
  .standing { gap: 12px }
  .standing dd { font-size: 1rem }
  .picture { position: static }

  .tonight {
    grid-template-columns: minmax(0, 1fr);
    gap: calc(10px + var(--headroom));
    align-content: start;
    padding-top: 0;
  }
}
