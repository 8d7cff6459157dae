ul { display: grid; gap: 0.375rem; margin: 0; padding: 0; list-style: none }
li { margin: 0 }

.delivery {
  display: flex;
  flex-wrap: wrap;
  gap: 0.375rem 0.75rem;
  align-items: center;
  width: 100%;
  padding: 0.5rem 0.75rem;
  border: 1px solid var(--border);
  border-radius: 0.625rem;
  text-align: start;
  white-space: normal;
}

.delivery:disabled { opacity: 1; cursor: default }
.delivery:enabled:hover, .delivery[aria-pressed="true"] { border-color: var(--carry) }
.delivery[aria-pressed="true"] { background: color-mix(in srgb, var(--carry) 7%, transparent) }

.comes { display: grid; width: 2.75rem; color: var(--muted-foreground); font-size: 0.8rem; line-height: 1.2 }
ul:has(.late) .comes:not(.dated) { width: 3.5rem }
.comes.dated { display: flex; gap: 0.375rem; align-items: baseline; width: 100% }
.comes strong { color: var(--foreground); font-size: 1.05rem }
.late { white-space: nowrap; font-style: italic }
.advice { display: grid; flex: 1 1 11rem; line-height: 1.35; overflow-wrap: anywhere }
.advice span, small { color: var(--muted-foreground); font-size: 0.85rem }

.held { position: relative; display: grid; gap: 0.125rem; justify-items: end; margin-inline-start: auto }
.days { display: flex; gap: 2px }

.days span {
  display: grid;
  place-items: center;
  width: 1.4rem;
  height: 1.4rem;
  border-radius: 4px;
  background: var(--square, var(--muted));
  font-size: 0.7rem;
}

.possible { --square: var(--open) }
.best { --square: var(--primary-text) }
.days .best { color: var(--card); font-weight: 700 }

.key span::before { width: 0.75rem; height: 0.75rem; border-radius: 3px; background: var(--square, var(--muted)) }

/* A corner is marked, since she may still collect that day on another trip. */
.days .skipped, .key .skipped::before {
  background: linear-gradient(225deg, var(--carry) 0.35rem, var(--square, var(--muted)) 0.35rem);
}

@media (forced-colors: active) {
  /* The chosen row is marked as the chosen card is. */
  .delivery[aria-pressed="true"] {
    forced-color-adjust: auto;
    padding: calc(0.5rem - 3px) calc(0.75rem - 3px);
    border: 4px solid Highlight;
    background: ButtonFace;
    color: ButtonText;
  }

  /* There are no tints, so a square is filled, has a solid edge, or has a dotted one. */
  .days span, .key span::before {
    forced-color-adjust: none;
    box-sizing: border-box;
    border: 1px dotted CanvasText;
    color: CanvasText;
  }

  .days span, .key span { --square: Canvas; --carry: currentColor }
  .days .possible, .key .possible::before { border: 2px solid CanvasText }
  .days .best, .key .best::before { --square: CanvasText; border: 2px solid CanvasText; color: Canvas }
  .days .skipped, .key .skipped::before { background-clip: padding-box }
}
