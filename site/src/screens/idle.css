.lineup { display: flex; justify-content: center; gap: 0.6vw; width: 100% }
.lineup div { flex: 0 1 min(9rem, 18vh); min-width: 0 }

.aside { align-items: center }
.aside p { font-size: 1.75rem; font-weight: 800 }
