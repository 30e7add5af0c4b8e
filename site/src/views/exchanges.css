.offers { display: grid; gap: 0.4rem; margin: 0; padding: 0; list-style: none; }
li { display: flex; align-items: center; gap: 0.5rem; margin: 0; padding: 0.45rem 0.7rem; border: 1px solid var(--border); border-radius: 8px; }
.terms { flex: 1; }
p { margin: 0; font-size: 0.8rem; line-height: 1.4; }
