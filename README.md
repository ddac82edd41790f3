# The Million Dollar Pencil

A game of secret repricing rules, played over TCP with a line-by-line client. SPEC.md describes it.
