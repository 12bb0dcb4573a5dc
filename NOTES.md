# Notes

## Open questions
- **What do the two servers send?** SPEC.md names no API, so README.md defines one. Positions are meters on one flat grid, and not latitude and longitude.
- **Is work on a wall that nobody can see a threat?** We say yes, since the paint is gone either way. The mural is listed, but its hidden points add nothing to any view's loss.
- **What is "the share of a view" a share of?** We take the points that can be seen from that spot today, and not the whole painting.
- **Does a permit count before it's approved?** We say yes, since that's when the mural program can still object.
- **How closely do the two servers' positions agree?** We allow half a meter between a painting and the outline of its own building.

## Rules that must always hold
1. Only a permit's latest active revision counts.
2. A point that's already hidden is never counted as a new loss.
3. A point that two projects block counts once.
4. A building behind the painted wall is never blamed for blocking the view.
5. A mural that would be demolished, covered or hidden is never left out, and the one whose work starts first comes first.
6. I never get a report that was made from part of the records, or from a mix of old and new permits.
