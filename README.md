# Temporary Speeds Along the Line

An HTTP service on Postgres that plans a railway's temporary speed restrictions, and the signs that
warn of them. SPEC.md has the brief, and NOTES.md has the rules.
