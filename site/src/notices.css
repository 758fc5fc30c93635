.late { display: flex; flex-wrap: wrap; align-items: center; gap: 8px; margin-bottom: 16px }
.late p { flex: 1 1 240px; max-width: none; margin: 0 }

.early { display: flex; align-items: center; gap: 12px }
.early p { margin: 0; font-size: 0.85rem }
.early button { flex: none }
