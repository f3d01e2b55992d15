.repeat { align-self: start }
