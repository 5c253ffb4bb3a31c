.widen { align-self: start; justify-self: start }
