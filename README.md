# Royalty statement reconciler

A command that fetches royalty statements from several distributors, and reports what has changed since its last run. SPEC.md describes it.
