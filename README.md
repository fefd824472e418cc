# Say It in Pictures

A rebus game for the terminal. SPEC.md describes it.
