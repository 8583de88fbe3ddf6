# Logs That Fill Orders

A sawmill's HTTP service on Postgres, which tests offered logs against open timber orders. SPEC.md describes it, and NOTES.md has its rules.
