.amount { white-space: nowrap }
