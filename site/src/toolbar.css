.toolbar {
  position: sticky;
  z-index: 5;
  top: 0;
  display: flex;
  flex-wrap: wrap;
  align-items: center;
  gap: 6px 16px;
  margin: -10px -8px;
  padding: 10px 8px;
  outline: none;
  background: var(--paper);
}

p { flex: 1 1 300px; max-width: none; margin: 0 }
.row { --gap: 6px }
