@import "stet/look";

@palette { color: #b4431f; gray: warm }

:root {
  --font-sans: "Iowan Old Style", "Palatino Linotype", Palatino, Georgia, "Liberation Serif", serif;
  --font-heading: var(--font-sans);
  --font-size: 1rem;
  --radius: 6px;
  --paper: #fbf3df;
  --night: #2b211e;
  --lava: #a82a14;
  --leaf: #2f6a2c;
  --pencil: #24508f;
  --tracing: #e4eefb;
}

html, .page { background: var(--night); }
dialog { background: var(--paper); }

.page { display: grid; grid-template-columns: minmax(0, 1fr); gap: 0.6rem; padding: 0.6rem; }
.stage, .margin { display: flex; flex-direction: column; gap: 0.6rem; min-width: 0; }
.sheet { padding: 0.8rem 1rem; border-radius: 8px; background: var(--paper); color: #3b2a20; }
svg.portrait { flex: none; width: var(--portrait, 3.2rem); height: auto; }

/* In a wide window, the map is as large as will leave the cart in view, and the margin scrolls. */
@media (min-width: 960px) {
  .page {
    grid-template-columns: minmax(0, max(36rem, (100dvh - 10.4rem) * 1200 / 760)) clamp(20rem, 28vw, 27rem);
    justify-content: center;
  }

  /* A long warning takes its room from the map. */
  .stage { max-height: calc(100dvh - 3.9rem); }
  .stage > .sheet { flex: none; }

  .margin { contain: size; min-height: calc(100dvh - 4.4rem); }
  .notebook { flex: 1; min-height: 9rem; }
}

/* The zoom buttons go in the sky, where they hide nothing. */
.frame .zoomable-buttons { inset: 0.5rem var(--control-inset) auto auto; }

/* A plot's tooltip lies over the plots below it, which still have to take a click. */
.tip { pointer-events: none; }

.notebook .ledger :is(th, td) { padding: 0.35rem 0.4rem; background: var(--paper); font-size: 0.9rem; line-height: 1.2; }
.notebook .ledger td { white-space: normal; }
.notebook .ledger th:last-child { text-align: start; }
.frame .zoomable-frame { background: var(--night); }
