.stake { display: grid; gap: 0.35rem; padding: 0.45rem 0.6rem; border: 1px dashed var(--pencil); border-radius: 6px; background: var(--tracing); }
p { margin: 0; font-size: 0.92rem; }
.staked { color: var(--pencil); }
.failure { color: var(--lava); }
footer { display: flex; flex-wrap: wrap; align-items: center; justify-content: space-between; gap: 0 0.5rem; font-size: 0.9rem; }

.choices { display: grid; grid-template-columns: repeat(5, 1fr); gap: 3px; }
.choices button { padding: 0.2rem 0; border: 1px solid #b4c4dc; border-radius: 4px; font-size: 0.88rem; text-align: center; white-space: nowrap; }
.choices .suits { border-color: var(--pencil); background: #fff; font-weight: bold; }
.choices [aria-pressed="true"] { border-color: var(--pencil); background: var(--pencil); color: #fff; }

@media (pointer: coarse) {
  .choices button { min-height: 2.5rem; }
}
