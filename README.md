# Dictation review server

A TCP server for dictation practice. SPEC.md is the brief, and NOTES.md has the rules.
