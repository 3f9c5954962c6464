
127256039 8860 12 2 5638
