# Pump lead-lag alternator
The controller of a sewage lift station with two to four pumps in one wet well. SPEC.md says what it's for.
