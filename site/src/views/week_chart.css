.chart { display: grid; grid-template-columns: auto minmax(0, 1fr) min-content; gap: 0.375rem 0.625rem; align-items: center }
.day { font-size: 0.85rem; font-weight: 500 }
.hours { min-width: 5.25rem; color: var(--muted-foreground); font-size: 0.8rem; line-height: 1.15; font-variant-numeric: tabular-nums }

.track { position: relative; height: 1.625rem; border-radius: 0.375rem; background: var(--muted) }
.span { position: absolute; inset-block: 0; border-radius: 0.375rem }
.span, .key-open::before { background: var(--open) }

.call { position: absolute; top: 50%; translate: -50% -50%; box-shadow: 0 0 0 1.5px var(--card) }

.call, .key-in::before, .key-out::before {
  box-sizing: border-box;
  width: 0.8125rem;
  height: 0.8125rem;
  border: 2px solid var(--hue, var(--ink));
  border-radius: 50%;
  background: var(--hue, var(--ink));
}

.closed, .key-out::before {
  background: linear-gradient(135deg, var(--card) 42%, var(--hue, var(--ink)) 42% 58%, var(--card) 58%);
}

.axis { position: relative; grid-column: 2; height: 0.875rem; color: var(--muted-foreground); font-size: 0.75rem }
.axis span { position: absolute; translate: -50% -0.25rem }
.key-open::before { width: 1.25rem; height: 0.75rem; border-radius: 3px }
.usual { padding-top: 0.375rem }

/* The browser would take away the backgrounds that these are drawn with. */
@media (forced-colors: active) {
  .track, .key span::before { forced-color-adjust: none; --muted: Canvas; --card: Canvas; --open: Highlight }
  .track { outline: 1px solid CanvasText }
  .chart .call, .key span::before { --hue: CanvasText }
}
