.about { display: grid; gap: 0.4rem; align-content: start; line-height: 1.3; }
header { display: flex; align-items: center; gap: 0.7rem; }
header div { flex: 1; }
h2, p { margin: 0; }
.going { display: flex; align-items: start; justify-content: space-between; gap: 0.5rem; }
.going button { flex: none; }
.going [aria-pressed="true"] { background: var(--night); color: var(--paper); }
.advice { font-weight: bold; }
.refused { color: var(--lava); }
.penciled { color: var(--pencil); }
.legend { display: flex; flex-wrap: wrap; gap: 0.2rem 1rem; font-size: 0.88rem; }
.legend span { display: flex; align-items: center; gap: 0.3rem; }
.countdown { width: 1.15rem; border-radius: 50%; background: #ffc24a; color: #3b2a20; text-align: center; }
.heft { width: 1.3rem; background: var(--pencil); color: #fff; text-align: center; clip-path: polygon(17% 0, 83% 0, 100% 100%, 0 100%); }
.unstaked { width: 1.15rem; border-radius: 50%; background: #9c1fb0; color: #fff; text-align: center; }
