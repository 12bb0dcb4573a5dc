# Notes

## Open questions
- Should the face also move the point itself? The ticket says to judge new buildings by the face. Here that decides what's behind the painted wall and what may be that wall. Sight lines still end on the register's line, and the meter for *covered* is measured from there, so that other counts stay as they were. The cost is that a shallow new building beside the painting hides nothing if it's wholly behind that line.
- Should a wall that ends exactly half a meter behind the register's line carry the painting? Rule 14 says "up to half a meter", but such a wall has always been too far. It still is, so a new wall against it may go unnamed, and the mural gets `is on no standing wall`.

## Rules that must always hold
1. Only a permit's latest active revision counts. `--until` never brings back an earlier one.
2. A point that's already hidden is never counted as a new loss.
3. A point that two projects block counts once.
4. A building behind the painted wall is never blamed. Where a building carries a point, that goes by its face, and elsewhere by the register's line.
5. A mural that would be demolished, covered or hidden is never left out, unless all of that work starts after the `--until` date. The one whose work starts first comes first.
6. I never get a report that was made from part of the records, or from a mix of old and new permits.
7. A wing blocks a view whether it's filed alone or in the painted building's outline.
8. A demolition or resurfacing within half a meter of a painting's sample point, in any direction, always gets its permit either named or warned of, unless it starts after the `--until` date. For a demolition, that's named as demolishing the mural.
9. What stopping a permit, or every pending one, is said to save is exactly how much less that view would lose if those applications were withdrawn. With `--until`, that's its loss by that date.
10. A view's loss by date only grows, and ends at the loss on the view's own line.
11. With the lines that `--breakdown` adds taken out, the output is exactly the plain report, for the same `--until` date if there is one.
12. No work that starts after the `--until` date is named, counted or warned of.
13. If no work starts after the `--until` date, the output is the same as without the option, but for the date in the count's line.
14. A new wall that's built against the face of the painted building is named for the points that it covers, even if the servers differ by up to half a meter. Where several walls could carry a point, that's the foremost one's face.

## Other rules
- A permit counts before it's approved, since that's when the mural program can still object.
- A permit's latest active revision is the active one with the highest number. A later draft, or one that's rejected or withdrawn, leaves it standing.
- Denied, withdrawn, expired and completed applications don't count. A start date in the past does, since the work may be under way.
- A painting is sampled at the centers of equal cells of at most 25 cm, with 20 to 1,000 of them each way. Work that touches no sample isn't seen.
- The share that a view loses is a share of the points that can be seen from that spot today, and not of the whole painting.
- Work on a wall that nobody can see is still a threat. The mural is listed, but its hidden points add nothing to any view's loss.
- The two servers' positions may differ by half a meter. So resurfacing the back of a thin wall is reported as covering its front.
- The wall that carries a point is the rearmost standing building that ends within half a meter of it. One that ends exactly half a meter behind it is too far. One whose roof is over half a meter below the painting's bottom is a *low wall*, and carries none of it. If a thin painted wall is missing from /buildings, a hoarding that stands there is taken for the wall.
- An outline *has the wall in it* if it comes within half a meter straight in front of a point or behind it, and that part of it isn't mostly in front. It also does if that part takes in the middle of a thin wall that carries the point.
- Wherever an outline, standing or planned, reaches from within half a meter of the wall's line to further in front than that, it's a *wing*. That part blocks sight lines right up to the line, even if it seems to stop short of it, since the gap may be a surveying error. The cost is that a real passage that narrow, behind a kiosk beside the painting, counts as blocked too.
- Whatever else is within half a meter of the wall's line blocks no view if it may be the painted building, or one in line with that. It does block a view of a point if:
  - the building reaches past that half meter straight in front of the point; or
  - it doesn't have the wall in it, and either lies mostly in front of the wall's line and less than half a meter behind it, or runs along the front of the point for a meter to one side, as a hoarding does.
- A new building is *behind the face* at a point if no corner is over 5 mm further out than the face is there, and none makes a wing. If the face is askew, it also is if no corner is over 5 mm in front of the face's own line, so long as that line passes within half a meter of both of the painting's ends. None of the rules below then blames it for that point, unless it's a thin sheet against the face.
- A new building is never taken for the painted wall if what it has straight in line with a point, within half a meter, is wholly in front of every wall that could carry that point. If it has nothing there, that goes by its whole outline. Low walls don't count, and an overlap of up to 5 mm counts as touching, for rounding. It covers the point even if it's behind the register's line.
- A building that does so hides what's within half a meter straight behind it from every spot, since the gap may be a surveying error.
- A point is *demolished* if a demolition's outline has the wall in it. So clearing a neighbor that touches the painting is only warned of, and clearing a lot along with its boundary wall is a threat. Where nothing carries the point, the rearmost low wall is taken for the wall, since an unlisted one may stand there. With no low wall either, the point is also demolished if it's inside the outline, and not just on its edge.
- Where a building carries a point, a demolition that takes in a low wall there, and none of the front half of the carrying one, doesn't demolish it. What lies between two low walls counts as a low wall too.
- Close work is judged at the sample points, as every other rule is, and in a straight line. So a face that's 40 cm to one side of a point and 40 cm above it isn't close.
- A point is *covered* if a resurfaced face is within half a meter of it, or if a new building stands within a meter in front of it and none does today. A new building that takes it from a view in any other way *hides* it.
- A project is named once for each mural, for the worst of those three. Projects that block the same point are all named.
- What's hidden today stays hidden for the count, even if the building in the way is due to come down. So replacing that building is no threat, even with a larger one.
- A spot that's on a building's outline, as at a window or a door, is taken to be inside it. So it sees nothing and gets a warning, and a new building that blocks its real view isn't reported.
- Murals whose work starts on the same day keep the register's order.
- In the breakdown, all of a permit's work counts from its start date. A date only gets a line if the view's loss grows on it, so a view's first date can be later than its mural's.
- Stopping a permit stops all of its work, and no earlier revision comes back. It saves no point that another permit takes, however late that other starts, unless `--until` leaves that other out.
- A pending permit is to be objected to if it's named for any mural, even if stopping it saves nothing or no spot sees its harm. One that's only warned of isn't. Those that start on the same day keep the applications' order.
- One bad record stops the run. That includes a repeated id or revision number, an unknown status or kind, a revision with no application, and a spot that isn't over half a meter in front of its mural.
- Positions and heights are rounded to millimeters, and have to be within 100,000 km of zero. A mural's ends can't be over 1,000 km apart, east or north.
- A call gets 30 seconds, and up to four tries. If the server asks for a wait between them, that can take minutes. A list whose `version` or `total` changes while it's being read gets three tries, a second apart.
