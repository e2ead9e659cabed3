# Workouts in Shorthand

A full-screen terminal editor for interval workouts. SPEC.md says what it's for.
