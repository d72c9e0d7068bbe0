.volume { display: flex; align-items: center; gap: 0.4rem; margin-left: auto }
input { width: 6rem }
