# orderlist
A list that tells which of two items comes first without walking between them. SPEC.md describes it.
