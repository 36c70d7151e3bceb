.help { width: min(42rem, 100vw - 20px); max-width: none }

h2 { color: var(--primary); font-size: 1.6rem; font-weight: 400; outline: none }
h3 { margin: 0 0 6px; font-size: 1.05rem }
ul { margin: 0 0 14px; padding: 0 }
li { display: flex; gap: 8px; align-items: center; margin: 6px 0 0 }

.help :global(dl.shortcuts) { gap: 2px 12px; font-size: 0.9rem }
.help :global(dl.shortcuts > div) { padding-block: 1px }
.broom { color: #ffb347 }
.mop { color: #6fe0f5 }
p { color: var(--foreground) }
