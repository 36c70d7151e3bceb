.panel {
  display: flex;
  flex-direction: column;
  gap: 14px;
}

hgroup {
  display: flex;
  flex-flow: row wrap;
  gap: 0;
  justify-content: space-between;
  align-items: baseline;
}

.best { color: var(--primary) }

h2 {
  font-size: 1.3rem;
  font-weight: 600;
}

.advice {
  width: 100%;
  min-height: 4.05em;
  margin-top: 2px;
  color: var(--muted-foreground);
  font-size: 1rem;
  line-height: 1.35;
}

.music p { margin: 0 0 4px }

.bars {
  display: flex;
  gap: 3px;
}

.bars > div {
  flex: 1;
  overflow: hidden;
  border-radius: 3px;
  background: var(--border);
}

.bars > div > div {
  height: 7px;
  background: var(--foreground);
}

/* A contrast theme would take both backgrounds away. */
@media (forced-colors: active) {
  .bars > div { border: 1px solid CanvasText; background: Canvas; forced-color-adjust: none }
  .bars > div > div { background: CanvasText }
}
