# rhythms
A Stet package that grows a ladder of rhythms for one bar of any meter. SPEC.md says what it's for.
