.bundle { display: block }

.bundle > :global(button) {
  position: relative;
  display: block;
  width: 100%;
  min-height: 0;
  padding: 0;
  border-radius: 50%;
  background: none;
  cursor: grab;
  user-select: none;
}

.bundle > :global(button[aria-expanded="true"]) { background: #fffb }

.leaves { display: block; width: 100%; aspect-ratio: 1; pointer-events: none; transition: scale 0.15s, rotate 0.15s }
.bundle:hover .leaves { scale: 1.15; rotate: -6deg }

.pin {
  position: absolute;
  bottom: 0;
  left: 28%;
  display: grid;
  place-items: center;
  width: 44%;
  aspect-ratio: 1;
  border-radius: 50%;
  background: #c9281c;
  box-shadow: 0 0 0 2px white;
  color: white;
}

.pin :global(svg) { width: 66%; height: 66%; fill: currentColor }
