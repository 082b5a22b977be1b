# Site Mean Interpretation Portal

An HTTP service on Postgres, for a paleomagnetism course. SPEC.md says what it's to do.
