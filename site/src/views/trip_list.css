.trips { outline: none }
ul { display: grid; grid-template-columns: minmax(0, 1fr); gap: 0.125rem; margin: 0 -0.5rem; padding: 0; list-style: none }
li { margin: 0; border: 1px solid transparent; border-radius: 0.625rem }
li.open { border-color: var(--hue) }

.trip {
  display: grid;
  grid-template-columns: auto minmax(0, 1fr) auto;
  gap: 0 0.625rem;
  align-items: center;
  width: 100%;
  padding: 0.5rem;
  border-radius: 0.625rem;
  text-align: start;
  white-space: normal;
}

.trip:hover { background: var(--muted) }
.trip strong { overflow: hidden; text-overflow: ellipsis; white-space: nowrap }
.trip small { grid-column: 2 / -1 }
.trip small:not(.ruled-out), .length { color: var(--muted-foreground) }

.pace {
  display: grid;
  grid-row: span 2;
  place-items: center;
  width: 2.125rem;
  height: 2.125rem;
  border-radius: 50%;
  background: var(--hue);
  color: var(--card);
  font-size: 1.1rem;
}

.buttons { display: flex; flex-wrap: wrap; gap: 0.5rem; justify-content: space-between }

/* On a phone, the map covers the top of the window while a trip is open. */
@media (width < 800px) and (height >= 500px) {
  li.open { scroll-margin-top: calc(77vw + 5rem) }
}
