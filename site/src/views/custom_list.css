ul { margin: 0; padding: 0; list-style: none; }
li { display: grid; gap: 0.25rem; padding-block: 0.6rem; }
li + li { border-top: 1px solid #e3d3b0; }
header { display: flex; align-items: center; gap: 0.35rem; }
h3 { flex: 1; margin: 0; font-size: 1.02rem; }
p { margin: 0; font-size: 0.92rem; line-height: 1.25; }
.cause, .no-room { color: var(--lava); }
.heir { color: var(--leaf); }
.needs { display: flex; flex-wrap: wrap; gap: 0.25rem; }

.need {
  --portrait: 1.7rem;
  display: flex;
  align-items: center;
  gap: 0.2rem;
  width: auto;
  padding: 0.1rem 0.4rem 0.1rem 0.2rem;
  border: 1px solid #dcc8a0;
  border-radius: 5px;
  font-size: 0.85rem;
}

.need:hover { background: #fff; }
.placed { border-color: #9dbb7a; background: #e3eecb; }
.lost { filter: grayscale(1); text-decoration: line-through; }
