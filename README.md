# The Returning Volunteer

A research lab's volunteer register, as an HTTP service on Postgres. SPEC.md says what it's for, and NOTES.md lists its rules.
