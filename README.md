# Exchange Part Final Bill

A library that settles aircraft part exchanges, with a small command that drives it.
SPEC.md says what it's for, and NOTES.md has the rules that it keeps.
