# Rooms for the Whole Family

An HTTP service on Postgres that divides a large family among a hotel's free rooms. SPEC.md says
what it's for.
