main {
  display: grid;
  grid-template-columns: minmax(0, 1fr);
  gap: 16px;
  max-width: 1200px;
  margin-inline: auto;
  padding: 20px clamp(12px, 3vw, 28px) 56px;
}

header { display: flex; flex-wrap: wrap; align-items: start; justify-content: space-between; gap: 8px }
h1 { color: var(--primary-text); font-size: clamp(1.4rem, 4vw, 2rem) }

.tools { --gap: 4px; position: relative }

.road {
  display: flex;
  flex-wrap: wrap;
  align-items: end;
  justify-content: center;
  column-gap: 24px;
  margin-top: -8px;
  border-bottom: 4px solid var(--road);
}

.pens { outline: none; display: grid; grid-template-columns: repeat(auto-fill, minmax(min(300px, 100%), 1fr)); gap: 20px }
