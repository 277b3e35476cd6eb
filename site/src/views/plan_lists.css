.ceiling { display: flex; align-items: center; gap: 0.5rem; margin: 0 }
.ceiling .input { width: 6rem }
