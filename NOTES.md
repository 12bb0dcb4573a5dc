# Notes

## Rules that must always hold
With `--until`, these are about the work that starts by its date.

1. Only a permit's latest active revision counts. Neither `--until` nor stopping a permit brings back an earlier one.
2. A point that's already hidden is never counted as a new loss.
3. A point that two projects block counts once.
4. A building behind the painted wall is never blamed. Where a building carries a point, that goes by its face, and elsewhere by the register's line.
5. A mural that would be demolished, covered or hidden is never left out. The one whose work starts first comes first.
6. A report is never made from part of the records, or from a mix of old and new permits.
7. A wing blocks a view whether it's filed alone or in the painted building's outline.
8. A demolition or resurfacing within half a meter of a painting's sample point, in any direction, always gets its permit either named or warned of. For a demolition, that's named as demolishing the mural.
9. What stopping a permit, or every pending one, is said to save is exactly how much less that view would lose if those applications were withdrawn.
10. A view's loss by date only grows, and ends at the loss on the view's own line.
11. With the lines that `--breakdown` adds taken out, the output is exactly the plain report, for the same `--until` date if there is one.
12. No work that starts after the `--until` date is named, counted or warned of.
13. If no work starts after the `--until` date, the output is the same as without the option, but for the date in the count's line.
14. A new wall that's built against the face of the painted building is named for the points that it covers, so long as that face is less than half a meter behind the register's line, or at most half a meter in front of it. Where several walls could carry a point, that's the foremost one's face.

## Rules about the wall
The *register's line* is where the register puts the painting. The permit office may have its wall up to half a meter from there. Each rule is applied to one sample point at a time, and each section builds on those before it.

### The points
- A painting is sampled at the centers of equal cells, with 20 to 1,000 of them each way. The cells are at most 25 cm across, unless that would take more than 1,000.
- The points are on the register's line, wherever the wall is found to be. So sight lines end on that line, and the meter for *covered* is measured from it.

### Which wall carries a point
- A standing building could carry a point if it ends less than half a meter straight behind it, or at most half a meter in front. So one that ends exactly half a meter behind carries nothing.
- If its roof is over half a meter below the painting's bottom, it's a *low wall*, and carries none of the painting.
- Of the buildings that could carry a point, the rearmost does. Its *face* is where it ends.
- An outline *has the wall in it* if it comes within half a meter straight in front of the point or behind it, and that part of it isn't mostly in front. It also does if that part takes in the middle of the wall that carries the point, since a thin wall may be mostly in front.

### What a demolition takes
- A point is *demolished* if a demolition's outline has the wall in it. So clearing a lot along with its boundary wall is a threat.
- But where a building carries the point, a demolition that takes in a low wall, and none of the front half of the carrying one, doesn't demolish it. What lies between two low walls counts as a low wall too.
- Where nothing carries the point, the rearmost low wall is taken for the wall, since an unlisted one may stand there. With no low wall either, the point is also demolished if it's inside the outline, and not just on its edge.

### What blocks a view
More than half a meter in front of the register's line, a building blocks just the sight lines that pass through it. Closer than that, these rules apply.
- Wherever an outline reaches from within that half meter to further in front, it's a *wing*. That part blocks sight lines right up to the line, even if it seems to stop short of it, since the gap may be a surveying error.
- The rest of what's that close gets an *allowance*: it blocks no view, since it may be the painted building or one in line with that. A building gets no allowance at a point if:
  - it reaches past the half meter straight in front of the point; or
  - it doesn't have the wall in it, and either lies mostly in front of the line and less than half a meter behind it, or runs along the front of the point for a meter to one side, as a hoarding does.
- A building with no allowance hides a point from every spot, up to its roof, if it stands in the half meter straight in front of that point. That gap may be a surveying error too.

### New buildings
The first of these that fits a point applies. An overlap of up to 5 mm counts as touching, for rounding.
1. A new building that's *behind the face* isn't blamed for the point. That's so if no corner is over 5 mm further out than the face is there, and none makes a wing. If the face is askew, it's also so if no corner is over 5 mm in front of the face's own line, so long as that line passes within half a meter of both of the painting's ends. A thin sheet against the face isn't behind it.
2. One that's *in front of the walls* gets no allowance. That's so if what it has straight in line with the point, within half a meter, is wholly in front of every wall that could carry the point. It then takes the point from every spot, up to its roof, even if it's behind the register's line. If it has nothing in line with the point, its whole outline has to be in front of those walls.
3. Any other blocks what it would if it were standing today.

### Covered, hidden and close
- A point is *covered* if a resurfaced face passes within half a meter straight in front of it or behind it, and runs more along the wall than away from it. It's also covered if a new building stands within a meter in front of it, and none does today.
- A new building that takes a point from a view in any other way *hides* it.
- What's hidden today stays hidden for the count, even if the building in the way is due to come down. So a replacement for that building is only named if it takes points that are seen today.
- The half meter for a warning about close work is measured in a straight line. So a face that's 40 cm to one side of a point and 40 cm above it isn't close.

## Other rules
- In the breakdown, all of a permit's work counts from its start date, and stopping the permit stops all of it.
- Permits to object to that start on the same day keep the applications' order.
- One bad record stops the run. That includes a repeated id or revision number, an unknown status or kind, a revision with no application, and a spot that isn't over half a meter in front of its mural.
- Positions and heights are rounded to millimeters, and have to be within 100,000 km of zero. A mural's ends can't be over 1,000 km apart, east or north.
- A call gets 30 seconds, and up to four tries. If the server asks for a wait between them, that can take minutes. A list whose `version` or `total` changes while it's being read gets three tries, a second apart.
