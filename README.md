# playout
A playout engine whose threads prepare upcoming audio in order of need. SPEC.md has the brief, and
NOTES.md the rules.
