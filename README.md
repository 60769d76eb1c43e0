# hiproof

A command that prints a cutting list for a hip roof whose faces may have different pitches. SPEC.md describes it.
