# Arrival Altitude Windows

An HTTP service on Postgres that carries altitude limits along branching arrival routes, to find
those that an aircraft couldn't descend through in time. SPEC.md has the brief, and NOTES.md the
rules.
