header { grid-column: 1 / -1; display: flex; flex-wrap: wrap; align-items: center; gap: 0.2rem 2rem; background: none; color: #f6e8cb; }
h1 { margin: 0; font-size: 1.75rem; font-style: italic; font-weight: normal; letter-spacing: 0; }
.calendar { flex: 1 1 auto; display: flex; flex-wrap: wrap; align-items: center; gap: 0 0.8rem; }
.date { margin: 0; }
.months { display: flex; gap: 4px; }
.months i { width: 9px; height: 9px; border: 1px solid #b79d7c; border-radius: 50%; }
.months .past { background: #b79d7c; }
.months .now { border-color: #ff9a2e; background: #ff9a2e; box-shadow: 0 0 8px #ff6a1e; }
