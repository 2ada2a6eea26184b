/* The map is as large as fits in its frame, which a long warning can make shorter. */
.valley { position: relative; width: min(100cqw, 100cqh * 1200 / 760); aspect-ratio: 1200 / 760; }
.valley :global(canvas) { position: absolute; inset: 0; width: 100%; height: 100%; }
