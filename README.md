# Murals About to Vanish
Finds the murals that building permits would demolish, cover or hide. SPEC.md has the brief.
