.cart { display: flex; flex-wrap: wrap; align-items: center; gap: 0.5rem 1rem; min-height: 5.5rem; padding-block: 0.5rem; }
.bed { display: grid; grid-template-columns: repeat(4, 3.4rem); gap: 4px; padding: 4px; border-radius: 6px; background: #8a5c34; }
.space { height: 3.2rem; border: 1px dashed #d9b98a; border-radius: 4px; }
.load { position: relative; height: 3.2rem; padding: 0; }
.load :global(svg:not(.portrait)) { position: absolute; top: 1px; right: 1px; width: 0.8rem; height: 0.8rem; }
.outlook { flex: 1 1 12rem; line-height: 1.25; }
.outlook p { margin: 0; font-size: 0.92rem; }
.actions { display: grid; gap: 0.3rem; }
.cost { color: var(--lava); }
.gain { margin-left: 0.5rem; color: var(--leaf); }

@media (max-width: 600px) {
  .cart { justify-content: space-between; gap: 0.5rem; padding-inline: 0.6rem; }
  .bed { --portrait: 2.2rem; grid-template-columns: repeat(4, 2.4rem); }
  .actions { gap: 0.5rem; }
  .outlook { order: 1; flex-basis: 100%; }
}
