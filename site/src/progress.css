.pieces { display: flex; gap: 1.5%; min-width: 8rem; height: var(--bar-height, .6rem); print-color-adjust: exact }
.pieces:has(> :nth-child(20)) { gap: 0 }
.pieces > i { flex: 1; border-radius: .2rem; background: var(--border) }
.pieces > .played { background: var(--primary) }
.pieces > .booked { background: repeating-linear-gradient(135deg, var(--brass) 0 4px, #c99a2e 4px 8px) }
