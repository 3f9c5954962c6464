
350114611 15740 27 2 5766
