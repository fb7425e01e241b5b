# Strip cloth pattern templates

An HTTP service for cloths that are woven as narrow strips. SPEC.md has the brief, and NOTES.md the
rules.
