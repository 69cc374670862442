# Warmth in the Meeting House

A command that compares radiant heater layouts for a Māori meeting house. SPEC.md has the brief.
