canvas {
  display: block;
  width: 100%;
  aspect-ratio: 18 / 14;
  touch-action: none;
  user-select: none;
  cursor: crosshair;
  border-radius: 12px;
  box-shadow: 0 0 0 1px rgb(199 154 75 / 0.35), 0 20px 60px rgb(0 0 0 / 0.5);
}

.can-grab { cursor: grab }
.grabbed { cursor: grabbing }
