textarea { min-height: 2.5rem }
