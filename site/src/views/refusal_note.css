/* A tap goes through the note, to whatever is under it. */
.note {
  position: fixed;
  inset-inline: 0.6rem;
  z-index: 2;
  max-width: 30rem;
  margin: 0 auto;
  padding: 0.45rem 0.7rem;
  border-radius: 6px;
  background: var(--paper);
  box-shadow: 0 0 0 2px var(--lava), 0 2px 10px #0008;
  color: var(--lava);
  font-weight: bold;
  line-height: 1.2;
  text-align: center;
  pointer-events: none;
}

.note:not(.shown) { visibility: hidden; }
