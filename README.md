# Stealing the Wind

A game of neighboring wind farms, served over HTTP. SPEC.md describes it, and NOTES.md lists its
rules.
