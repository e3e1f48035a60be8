# The Other Thunder

A game for the terminal, which SPEC.md describes.
