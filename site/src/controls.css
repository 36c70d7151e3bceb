.controls {
  display: flex;
  flex-wrap: wrap;
  gap: 8px;
}

button {
  flex: 1 1 40%;
  min-height: 40px;
  padding-inline: 6px;
  font-size: 1rem;
}

.main {
  flex-basis: 100%;
  min-height: 48px;
  font-size: 1.2rem;
}
