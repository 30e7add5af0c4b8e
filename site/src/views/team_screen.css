.profile { display: flex; align-items: center; gap: 0.6rem; line-height: 1.25; }
.profile small { display: block; }
.learning { filter: grayscale(1); opacity: 0.6; }
.run-limit { margin: 2rem 0 0.5rem; }
.run-limit input { width: 5rem; }
