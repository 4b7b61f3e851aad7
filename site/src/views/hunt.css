.hunt { display: grid; gap: 0.625rem; align-content: start; overflow-y: auto; padding: 1rem; }
h2 { margin: 0; font-size: 1.25rem; }
p { margin: 0; font-size: 0.875rem; }
.hint { margin-top: 0.5rem; }
.kinds { display: grid; grid-template-columns: 1fr 1fr; gap: 0.375rem; }
.kinds button { justify-content: start; }
.marks { margin: 0; padding: 0; list-style: none; outline: none; }
.marks li { display: flex; align-items: center; padding-block: 0.25rem; border-top: 1px solid var(--border); }
.visit { display: flex; flex: 1; justify-content: start; align-items: center; gap: 0.625rem; }
