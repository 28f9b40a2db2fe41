# Cargo Bike Bump Map

Scores streets by how they shake a cargo box. See SPEC.md.
