footer {
  display: flex;
  flex-wrap: wrap;
  gap: 8px;
  margin-top: auto;
}

footer button {
  flex: 1;
  min-height: 44px;
  color: var(--muted-foreground);
}
