.widen { align-self: start; justify-self: start }
.notes { flex-basis: 100%; gap: .15rem .6rem; min-width: 0 }
