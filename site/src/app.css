.page { max-width: 1480px; margin: 0 auto; padding: 0 18px 24px }

header { display: flex; flex-wrap: wrap; gap: 4px 28px; align-items: center; padding: 9px 0 }
h1 { margin: 0; font-size: 1.5rem; font-style: italic }

.standing { display: flex; gap: 22px; margin: 0 0 0 auto; text-align: end; line-height: 1.2 }
.standing dt { color: var(--muted-foreground); font-size: 0.74rem; font-weight: 400 }
.standing dd { margin: 0; font-size: 1.15rem }
.cash { color: var(--gold) }

.tonight { display: grid; grid-template-columns: minmax(0, 5fr) minmax(0, 7fr); gap: 16px; align-items: start }
.picture { position: sticky; top: 8px }

header :global([role="tablist"]) { margin: 0; border: 0; box-shadow: none }
main :global([role="tabpanel"]) { margin: 0; padding: 0 }

.lamp { display: inline-block; width: 8px; height: 8px; border-radius: 50%; background: var(--gold); box-shadow: 0 0 8px var(--gold) }

.keys { flex: 1; max-width: 24rem; margin: 0 auto 0 0; border: 0; color: var(--muted-foreground); font-size: 0.88rem }
.alert { margin: 0 0 12px }
