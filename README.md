# Pollination hive contracts

An HTTP service on Postgres that tracks beehives rented to growers. SPEC.md describes it, and NOTES.md has its rules.
