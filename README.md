# Forgetting a noise complainant

An HTTP service on Postgres for a mine's noise complaints. SPEC.md says what it's for.
