# Which Way the Owl Faces

A TCP server for the word board game in SPEC.md.
