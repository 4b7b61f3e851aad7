.limits { display: grid; gap: 0.375rem; align-content: start; max-width: 26rem; }
h2 { margin: 0 0 0.375rem; font-size: 1.375rem; }
label { grid-template-columns: 1fr 5.5rem 2.5rem; gap: 0.5rem; align-items: center; font-weight: 400; }
input { min-width: 0; text-align: end; }
p { margin: 0; }
