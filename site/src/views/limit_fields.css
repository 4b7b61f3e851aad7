.limits { display: grid; gap: 0.375rem; align-content: start; max-width: 26rem; }
h2 { margin: 0 0 0.375rem; font-size: 1.375rem; }
label { display: flex; flex-direction: row; gap: 0.5rem; align-items: center; font-weight: 400; }
input { width: 5.5rem; margin-inline-start: auto; text-align: end; }
label span { width: 2.5rem; }
p { margin: 0; }
