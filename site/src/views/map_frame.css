.frame { position: relative; container-type: size; min-height: 10rem; aspect-ratio: 1200 / 760; border-radius: 8px; overflow: hidden; }

/* A map that has shrunk leaves a gutter on each side, and its controls stand in from that. */
.frame { --control-inset: calc(0.5rem + max(0px, 100cqw - 100cqh * 1200 / 760) / 2); }

.frame.planning { outline: 3px dashed #9cc4f5; outline-offset: 1px; }

@media (max-width: 600px) {
  .frame.moving { aspect-ratio: 1; }
}
