# How Many Blanks to Forge

An HTTP service on Postgres for a surgical instrument workshop. SPEC.md says what it's for.
