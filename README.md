# lineboard

A sparse board that indexes its occupied cells by row, column and both diagonals. SPEC.md says what
it's for.
