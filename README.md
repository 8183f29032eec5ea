# Sales Contact Merger

A contact book that a sales team shares, as an HTTP service on Postgres. SPEC.md says what it's for.
