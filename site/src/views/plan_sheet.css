.verdict { position: sticky; top: 0; z-index: 1; display: flex; flex-wrap: wrap; gap: 0 0.5rem; padding-block: 0.4rem; background: var(--paper); color: var(--pencil); line-height: 1.25; }
.failing, .failed strong, .losses { color: var(--lava); }
header { display: flex; align-items: baseline; justify-content: space-between; gap: 0.5rem; }
h3, h4 { margin: 0; font-size: 1.02rem; }
h4 { font-size: 0.95rem; }
p, .carried { margin: 0; font-size: 0.92rem; line-height: 1.25; }
.blank { padding-bottom: 0.4rem; }
.month, .part { display: grid; gap: 0.2rem; padding-block: 0.35rem; border-top: 1px solid #e3d3b0; }
ul { display: grid; gap: 0.4rem; margin: 0 0 0.8rem; padding: 0; list-style: none; }
li { margin: 0; }

.turn {
  --portrait: 1.7rem;
  display: flex;
  align-items: center;
  justify-content: start;
  gap: 0.4rem;
  padding: 0.1rem 0.4rem;
  border: 1px dashed var(--pencil);
  border-radius: 5px;
  background: var(--tracing);
  font-size: 0.92rem;
  line-height: 1.2;
  scroll-margin-top: 3.5rem;
}

.turn:hover { background: #fff; }
.failed { border-color: var(--lava); background: #fbe4dc; }
