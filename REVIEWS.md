# Reviews

## 2027-01-09, of 65c4415
I ran the built program against a fake register and permit office, and found four bugs. All are in what's within half a meter of the wall.

Unless a case says otherwise, mural M runs from [0, 0] to [10, 0], so it faces south, and from 0 up to 5. Its one spot is Street, at [5, -20], with the eye at 1.6. Every outline runs from x 0 to 10. Permit P0 is approved, with one active revision. The *tower* is a new building at x -5 to 15, y -12 to -8, height 20.

### Bugs, worst first
**1. A wall built right over the painting is missed, with no warning, if the servers differ by 10 cm.**
- Input: the painted building stands at y 0.1 to 12, height 8. P0 builds a wall against its face, at y -0.1 to 0.1, height 6.
- Right answer: P0 covers M, and Street loses 800 of 800. That's what it says if the office's records are all moved 0.1 south. The servers may differ by half a meter, and the office's own records put the new wall in front of the only building that could carry the painting. Rule 5 says that such a mural is never left out. NOTES.md's allowance for what "has the wall in it" describes what happens, but not this cost.
- It did: `Murals threatened: 0 of 1.`, with no warning. It's the same for an extension 0.8 m deep (y -0.4 to 0.4) on a building that begins at y 0.4.
- If that first wall already stands and P0 builds the tower, Street is said to lose 800 of 800, though all of them are hidden today. That breaks rule 2.

**2. A low wall is taken to carry a painting that's far above it, which silences the warning.**
- Input: M runs from 6 up to 11. Its building stands at y 1 to 12, height 15, so the register is a meter off. A garden wall stands at y 0 to 0.2, height 1. P0 demolishes the building.
- Right answer: at least the warning `mural M is on no standing wall`, which it gives without the garden wall. README.md promises it if nothing ends within half a meter of any point, and the garden wall ends over 5 m below the lowest.
- It did: `Murals threatened: 0 of 1.`, with no warning. It's the same for an upper story that's set back a meter on a podium 4 m high.
- If P0 demolishes just the garden wall, it says that P0 demolishes M, with 800 of 800 lost. So it does with no surveying error, if M is on a wall at y 0 to 0.2, height 12, and P0 demolishes only a shed behind it, at y 0.2 to 5, height 3.

**3. A fence behind the painted wall is blamed for covering it.**
- Input: the painted wall is all that stands, at y -0.3 to -0.1, height 5, so the servers differ by 0.3. P0 is pending, and builds a fence against its back, at y -0.1 to 0, height 6.
- Right answer: M isn't listed, as when the office's records are all moved 0.3 north. SPEC.md and rule 4 say that a building behind the painted wall is never blamed, and the office's own records put the fence behind it. NOTES.md's rule for what "lies mostly in front of the wall's line" conflicts with them here.
- It did: P0 covers M, Street loses 800 of 800, and `--breakdown` lists P0 as a permit to object to.

**4. A close demolition that ends exactly in line with a point gets no warning, on the left side only.** This is a small one.
- Input: the painted building stands at y 0 to 12, height 8. P0 demolishes x -10 to 0.125, y -5 to -0.3. The first points are at x 0.125.
- Right answer: `permit P0 has a demolition within half a meter of mural M`, by rule 8. Its mirror image, x 9.875 to 20, gets that.
- It did: `Murals threatened: 0 of 1.`, with no warning.

### For the owner to decide
These follow the notes, but could hurt. I tried each.
- **A new front that's filed in the whole building's outline goes unsaid.** With the painted building at y 0 to 12, building y -0.45 to 12 gets no listing and no warning, while y -0.45 to 0 covers M. Nor is anything said of a building at x -5 to 15, y -0.45 to 12, that swallows a painted garden wall. Should a close new building get a warning, as a close demolition does?
- **Work between the sample points goes unsaid.** Examples are cladding a strip from x 4.9 to 5.1, and demolishing a neighbor that overlaps the painting by 10 cm. At an overlap of 30 cm, which may be only a surveying error, the neighbor's permit "demolishes" M.
- **A mural that no spot seems to see isn't listed for the tower.** It only gets a warning, which names no permit. That happens to a spot at a window or a door, and to a painted wall at y -0.3 to -0.1 with a shed behind it.
- **`--until` leaves out a permit whose latest revision is later,** even if an older active one starts in time. That's the open question in NOTES.md.
- **`--until bad --until 2027-05-01` exits with 0.** The bad date is never read.

I also tried the costs that the owner has already accepted: the back of a thin wall, a hoarding that's taken for an unlisted wall, and replacing what hides a mural today. They're as the notes say, but for one wording. A larger replacement *is* named if it takes points that are seen today, which is right.

### What else I tried, and found no bug in
- **Sight lines.** I compared 1,200 random towns with a ray caster of my own, with `--breakdown` and `--until`. They had turned walls, concave outlines, national-grid positions and surveying errors. Fifteen differed: 14 have points within 4 mm of an edge, and one has a building that's rightly let off as being behind the wall.
- **Servers.** Odd cursors, base paths, 16 MiB pages, gzip, lists that change, bodies cut short, a hang, 429s and 503s. A redirect stops the run. So does the client library's retry budget, after about 20 s of a server that fails every other call.
- **Records and options.** Missing, null and repeated fields, odd dates, control characters, other scripts, 40,000 warnings into a slow pipe, and a full disk.
- **Speed.** Some cases are slower than README.md's figures suggest, though none took minutes. These took 20 to 25 s each:
  - a million points, with 300 new buildings that each hide a little;
  - a mural of 100 by 40 m with three spots, behind one dome that's filed as 30 parts of 360 corners;
  - 1,000 murals among 250,000 buildings, each with a spot a kilometer off.
