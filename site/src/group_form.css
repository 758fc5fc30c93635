.plants { display: flex; flex-wrap: wrap; gap: 4px 20px }
.plants label { display: flex; align-items: center; gap: 6px }
.plants input { margin: 0 }
.plants img { width: 32px }

.portraits { display: grid; grid-template-columns: repeat(4, 1fr); gap: 8px }

.portraits label {
  position: relative;
  display: flex;
  justify-content: center;
  width: auto;
  padding: 4px 0 0;
  border-radius: 12px;
  background: var(--pen);
}

/* The radio button covers its picture unseen, so that it still takes the presses and the keys. */
.portraits input { position: absolute; inset: 0; width: 100%; height: 100%; margin: 0; opacity: 0 }
.portraits img { height: 66px; border-radius: 0 }
.portraits label:has(:checked) { outline: 3px solid var(--primary-text); outline-offset: 2px }
.portraits label:has(:focus-visible) { outline-style: dashed }

.remove { margin-inline-end: auto }
