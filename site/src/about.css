footer { display: grid; gap: 14px; padding: 16px 20px 0 }
h2 { margin: 0; font-size: 1.3rem }
dl { display: grid; grid-template-columns: repeat(auto-fit, minmax(190px, 1fr)); gap: 16px 28px; margin: 0 }
dl div { display: block }
dt { color: var(--primary-text); font-weight: 700 }
dd { margin: 2px 0 0 }
p { max-width: none; color: var(--muted-foreground); font-size: 0.85rem }
