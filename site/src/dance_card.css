nav {
  container-type: inline-size;
  display: flex;
  gap: 4px;
  margin-top: 10px;
}

a {
  display: grid;
  flex: 1;
  gap: 1px;
  place-content: center;
  height: 50px;
  border: 1px solid transparent;
  border-radius: 10px;
  background: var(--card);
  color: var(--muted-foreground);
  font-size: 0.82rem;
  text-align: center;
  text-decoration: none;
  white-space: nowrap;
}

a:hover { background: var(--accent) }

a[aria-current="page"] {
  border-color: var(--primary);
  color: var(--foreground);
}

.numeral { display: none; font-size: 1rem }
.free { line-height: 1 }

/* Where the names don't fit, they're left for screen readers. */
@container (max-width: 840px) {
  a { font-size: 0.72rem }
  .numeral { display: block }
  .name { position: absolute; width: 1px; height: 1px; overflow: hidden; clip-path: inset(50%) }
}
