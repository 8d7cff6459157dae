fieldset { display: grid; grid-template-columns: repeat(7, minmax(0, 1fr)); gap: 0.1875rem; margin: 0; padding: 0; border: 0 }
legend { margin-bottom: 0.375rem; padding: 0; font-size: 1em; font-weight: 500 }

button {
  display: grid;
  place-items: center;
  height: 2.125rem;
  padding: 0;
  border-radius: 0.5rem;
  background: var(--muted);
  color: var(--muted-foreground);
  font-size: 0.78rem;
}

button:hover { color: var(--foreground) }
button[aria-pressed="true"] { background: var(--hue, var(--primary-text)); color: var(--card); font-weight: 700 }

@media (forced-colors: active) {
  button[aria-pressed="true"] { background: Highlight; color: HighlightText }
}
