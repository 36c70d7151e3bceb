/* This lies over the far wall. It's in sight whenever the floor is, a finger doesn't cover it, and
   it can't move the floor from under the pointer as it comes and goes. */
.bend-note {
  position: absolute;
  inset: 6px 6px auto;
  display: flex;
  flex-wrap: wrap;
  gap: 2px 6px;
  justify-content: center;
  pointer-events: none;
}

p {
  margin: 0;
  padding: 0.15em 0.7em;
  border-radius: 1em;
  background: var(--foreground);
  color: var(--background);
  font-size: clamp(0.82rem, 2vw, 1.1rem);
  line-height: 1.25;
}

.stop { background: #ffb3bf }
