# ragged

Arrays whose inner index ranges depend on the outer indexes. SPEC.md says what it's for.
