.bar { display: flex; flex-wrap: wrap; align-items: center; justify-content: space-between; gap: 0.5rem; min-height: 5.5rem; }
.bar p { flex: 1 1 16rem; margin: 0; line-height: 1.3; }
.tally { display: block; }

.speech { flex: none; padding: 1.2rem 1.4rem; }
.topic { color: var(--lava); letter-spacing: 0.12em; text-transform: uppercase; }
h2 { margin: 0.1rem 0 0; font-size: 1.9rem; font-style: italic; font-weight: normal; line-height: 1.15; }
.speech p { margin: 0.7rem 0 0; font-size: 1.1rem; line-height: 1.38; }

.itinerary { min-height: 0; margin: 0; padding: 0.4rem; display: grid; grid-template-columns: 1fr 1fr; gap: 0.2rem 0; overflow-y: auto; color: #c9b494; }
.itinerary li { margin: 0 0 0 1.8rem; }
.itinerary button { color: inherit; text-align: start; }
.itinerary button:hover { color: #fff; }
.itinerary [aria-current="true"] { color: #ffc24a; font-weight: bold; }

/* The list of stops stays put as the speeches change length. */
@media (min-width: 960px) {
  .speech { min-height: 23rem; }
}
