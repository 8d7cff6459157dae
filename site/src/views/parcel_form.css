.presets { display: grid; grid-template-columns: repeat(4, minmax(0, 1fr)); gap: 0.25rem }
.presets button { padding-inline: 0 }
.presets [aria-pressed="true"] { border-color: var(--primary); color: var(--primary-text); font-weight: 700 }

.sides { display: grid; grid-template-columns: repeat(3, minmax(0, 1fr)); gap: 0.5rem }
.sides input { width: 100%; min-width: 0 }

@media (forced-colors: active) {
  .presets [aria-pressed="true"] { border-color: Highlight; color: HighlightText }
}
