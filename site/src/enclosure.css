.pen {
  display: flex;
  flex-direction: column;
  border-radius: 20px;
  background: var(--note);
  box-shadow: var(--lift);
}

.target:not(.refuses) { outline: 4px solid var(--primary-text); outline-offset: 3px }
.refuses .scene { filter: grayscale(1) }

.refusal {
  position: absolute;
  top: 45%;
  left: 50%;
  margin: 0;
  padding: 6px 14px;
  translate: -50%;
  border-radius: 99px;
  background: var(--ink);
  color: white;
  white-space: nowrap;
}

.scene {
  --haze: color-mix(in srgb, var(--pen), white 40%);
  position: relative;
  aspect-ratio: 16 / 9;
  border-radius: 20px 20px 0 0;
  color: var(--ink);

  /* From front to back: the sand, a fence's rail and posts, a hill and the sky. */
  background:
    linear-gradient(#e8cf9a 3px, #f7e6bd 0) bottom / 100% 14% no-repeat,
    linear-gradient(#fff7 0 0) 0 72% / 100% 5px no-repeat,
    linear-gradient(90deg, #0000 12px, #fff7 0 19px, #0000 0) bottom / 30px 36% repeat-x,
    radial-gradient(60% 72% at 68% 100%, var(--haze) 99.5%, #0000),
    var(--pen);
}

header { display: flex; align-items: center; justify-content: space-between; gap: 8px; padding: 12px 16px }
h2 { margin: 0; overflow: hidden; font-size: 1.3rem; text-overflow: ellipsis; white-space: nowrap }

.score { flex: none; padding: 1px 12px; border-radius: 99px; background: #fffd }
.score b { font-size: 1.2rem }
.score.full { background: #17603c; color: white }

.animal { position: absolute; bottom: 0; left: 2%; width: 33%; border-radius: 0 }

.heap { outline: none; position: absolute; right: 2%; bottom: 4%; width: 61%; aspect-ratio: 1 }
.spot { position: absolute; z-index: 3; aspect-ratio: 1; transition: left 0.3s, bottom 0.3s }
.spot img { display: block; width: 100% }

.note { min-height: calc(4lh + 12px); margin: 0; padding: 12px 16px 0; line-height: 1.4; overflow-wrap: anywhere }

footer { display: flex; align-items: center; justify-content: space-between; gap: 8px; margin-top: auto; padding: 6px 8px 8px 16px }
.diet { margin: 0; color: var(--muted-foreground); font-size: 0.82rem }

.plot { grid-column: 1 / -1; height: auto; min-height: 48px; border: 2px dashed var(--road); border-radius: 20px }
