.mode {
  position: absolute;
  inset: 0.5rem auto auto var(--control-inset);
  z-index: 1;
  display: flex;
  align-items: center;
  gap: 0.6rem;
  max-width: calc(100% - 7.5rem - 2 * var(--control-inset));
  padding-inline: 0.6rem;
  border-radius: 6px;
  background: var(--paper);
  color: #3b2a20;
}

label { display: flex; align-items: center; gap: 0.4rem; min-height: 2rem; font-weight: bold; cursor: pointer; }
input { margin: 0; }
input:checked { background-color: var(--pencil); }
.on { background: var(--tracing); color: var(--pencil); }
.notice { font-size: 0.9rem; font-style: italic; line-height: 1; }
