section { margin-top: 12px; padding: 16px 20px 20px; border-radius: 20px; background: var(--note); box-shadow: var(--lift) }
header { display: flex; flex-wrap: wrap; align-items: center; gap: 8px 12px; margin-bottom: 12px }
header button { margin-inline-start: auto }
h2 { margin: 0; font-size: 1.3rem }

section :global(tr) { --row-background: var(--note) }
section :global(th) { background: var(--note) }

.name { display: inline-flex; align-items: center; gap: 8px; font-weight: 600 }
.served { margin-inline: -10px; padding: 4px 10px; border-radius: 99px; color: var(--muted-foreground) }
.served.short { background: #ffd9b8; color: #7a2a06; font-weight: 600 }
