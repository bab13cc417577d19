# Keys That Land on Time

`ontime` operates a radio station's console player against the clock. SPEC.md has the brief, and NOTES.md the rules.
