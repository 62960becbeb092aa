# sliver

Finds small populations that could be exposed by subtracting counts published for two different
sets of boundaries, and proposes zones to merge. SPEC.md is the brief, and NOTES.md has the rules.
