.tally {
  padding: 10px 14px 12px;
  border: 1px solid var(--border);
  border-radius: 12px;
  background: var(--card);
}

h3 {
  margin: 0 0 8px;
  color: var(--muted-foreground);
  font-size: 0.95rem;
  font-style: italic;
  font-weight: 400;
}

ul {
  display: grid;
  grid-template-columns: 1fr 1fr;
  gap: 8px;
  margin: 0;
  padding: 0;
}

li {
  display: flex;
  gap: 5px;
  align-items: center;
  margin: 0;
}

li.none { opacity: 0.6 }

.mark {
  display: inline-grid;
  flex: none;
  place-items: center;
  width: 26px;
  height: 26px;
  margin-right: 3px;
  border-radius: 50%;
  color: white;
}

.mark-shining { background: #f0b83f }
.mark-shining :global(svg) { fill: white }
.mark-swept { background: #3f8d8b }
.mark-muddy { background: #8a3a22 }
.mark-dusty { background: #a9a3ab; color: #6b6573 }
