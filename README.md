# Shared World Continuity Server

A timeline server for writers who share one invented world. SPEC.md says what it's for.
