# ticks
Chooses ticks for a time axis on real calendar boundaries. SPEC.md has the brief, and NOTES.md the
rules.
