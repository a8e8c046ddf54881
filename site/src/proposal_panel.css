.out-of-date { display: flex; flex-wrap: wrap; align-items: center; gap: .75rem }
.out-of-date > p { flex: 1 1 16rem; margin: 0 }
.stale { filter: grayscale(.85); opacity: .7 }
.hint { margin: 0; font-size: .875rem }
