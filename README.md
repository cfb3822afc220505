# Emptying a Host
A migration queue that hands agents the moves needed to clear servers for repair. See SPEC.md.
