.frame { position: relative; container-type: size; min-height: 10rem; aspect-ratio: 1200 / 760; border-radius: 8px; overflow: hidden; }

/* A map that has shrunk leaves a gutter on each side, and its controls stand in from that. */
.frame { --control-inset: calc(0.5rem + max(0px, 100cqw - 100cqh * 1200 / 760) / 2); }

.frame.planning { outline: 3px dashed #9cc4f5; outline-offset: 1px; }

@media (max-width: 600px) {
  .frame.moving { aspect-ratio: 1; }
}

/* The map is as large as fits in its frame, which a long warning can make shorter. */
.valley { position: relative; width: min(100cqw, 100cqh * 1200 / 760); aspect-ratio: 1200 / 760; }
.valley :global(canvas) { position: absolute; inset: 0; width: 100%; height: 100%; }

.target {
  position: absolute;
  width: 6.2%;
  height: 8.6%;
  min-width: 0;
  min-height: 0;
  padding: 0;
  translate: -50% -50%;
  border-radius: 40%;
  background: none;
  cursor: pointer;
}

@media (hover: hover) {
  .target:hover { box-shadow: 0 0 0 2px #fffbe9; }
}
