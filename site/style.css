@import "stet/look";

@palette { color: #b4431f; gray: warm }

:root {
  --font-sans: "Iowan Old Style", "Palatino Linotype", Palatino, Georgia, "Liberation Serif", serif;
  --font-heading: var(--font-sans);
  --font-size: 1rem;
  --radius: 6px;
}

.valley { position: relative; width: 100%; aspect-ratio: 1200 / 760; }
.valley canvas { position: absolute; inset: 0; width: 100%; height: 100%; }
