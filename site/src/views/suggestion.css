p, .caution { margin: 0.5rem 0 }
