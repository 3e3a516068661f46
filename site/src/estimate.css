.pay { align-self: start }
