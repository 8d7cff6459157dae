.date-field { display: grid; grid-template-columns: 5.5rem minmax(0, 1fr) auto; gap: 0.25rem; align-items: center }
label { white-space: nowrap }
input { width: 100%; min-width: 0 }
