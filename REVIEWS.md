# Reviews

## 2027-01-09, of 65c4415
I ran the built program against a fake register and permit office, and found four bugs. All are in what's within half a meter of the wall.

Unless a case says otherwise, mural M runs from [0, 0] to [10, 0], so it faces south, and from 0 up to 5. Its one spot is Street, at [5, -20], with the eye at 1.6. Every outline runs from x 0 to 10. Permit P0 is approved, with one active revision. The *tower* is a new building at x -5 to 15, y -12 to -8, height 20.

### Bugs, worst first
**1. A wall built right over the painting is missed, with no warning, if the servers differ by 10 cm.**
- Input: the painted building stands at y 0.1 to 12, height 8. P0 builds a wall against its face, at y -0.1 to 0.1, height 6.
- Right answer: P0 covers M, and Street loses 800 of 800. That's what it says if the office's records are all moved 0.1 south. The servers may differ by half a meter, and the office's own records put the new wall in front of the only building that could carry the painting. Rule 5 says that such a mural is never left out. NOTES.md's allowance for what "has the wall in it" describes what happens, but not this cost.
- It did: `Murals threatened: 0 of 1.`, with no warning. It's the same for an extension 0.8 m deep (y -0.4 to 0.4) on a building that begins at y 0.4.
- If that first wall already stands and P0 builds the tower, Street is said to lose 800 of 800, though all of them are hidden today. That breaks rule 2.

**2. A low wall is taken to carry a painting that's far above it, which silences the warning.**
- Input: M runs from 6 up to 11. Its building stands at y 1 to 12, height 15, so the register is a meter off. A garden wall stands at y 0 to 0.2, height 1. P0 demolishes the building.
- Right answer: at least the warning `mural M is on no standing wall`, which it gives without the garden wall. README.md promises it if nothing ends within half a meter of any point, and the garden wall ends over 5 m below the lowest.
- It did: `Murals threatened: 0 of 1.`, with no warning. It's the same for an upper story that's set back a meter on a podium 4 m high.
- If P0 demolishes just the garden wall, it says that P0 demolishes M, with 800 of 800 lost. So it does with no surveying error, if M is on a wall at y 0 to 0.2, height 12, and P0 demolishes only a shed behind it, at y 0.2 to 5, height 3.

**3. A fence behind the painted wall is blamed for covering it.**
- Input: the painted wall is all that stands, at y -0.3 to -0.1, height 5, so the servers differ by 0.3. P0 is pending, and builds a fence against its back, at y -0.1 to 0, height 6.
- Right answer: M isn't listed, as when the office's records are all moved 0.3 north. SPEC.md and rule 4 say that a building behind the painted wall is never blamed, and the office's own records put the fence behind it. NOTES.md's rule for what "lies mostly in front of the wall's line" conflicts with them here.
- It did: P0 covers M, Street loses 800 of 800, and `--breakdown` lists P0 as a permit to object to.

**4. A close demolition that ends exactly in line with a point gets no warning, on the left side only.** This is a small one.
- Input: the painted building stands at y 0 to 12, height 8. P0 demolishes x -10 to 0.125, y -5 to -0.3. The first points are at x 0.125.
- Right answer: `permit P0 has a demolition within half a meter of mural M`, by rule 8. Its mirror image, x 9.875 to 20, gets that.
- It did: `Murals threatened: 0 of 1.`, with no warning.

### For the owner to decide
These follow the notes, but could hurt. I tried each.
- **A new front that's filed in the whole building's outline goes unsaid.** With the painted building at y 0 to 12, building y -0.45 to 12 gets no listing and no warning, while y -0.45 to 0 covers M. Nor is anything said of a building at x -5 to 15, y -0.45 to 12, that swallows a painted garden wall. Should a close new building get a warning, as a close demolition does?
- **Work between the sample points goes unsaid.** Examples are cladding a strip from x 4.9 to 5.1, and demolishing a neighbor that overlaps the painting by 10 cm. At an overlap of 30 cm, which may be only a surveying error, the neighbor's permit "demolishes" M.
- **A mural that no spot seems to see isn't listed for the tower.** It only gets a warning, which names no permit. That happens to a spot at a window or a door, and to a painted wall at y -0.3 to -0.1 with a shed behind it.
- **`--until` leaves out a permit whose latest revision is later,** even if an older active one starts in time. That's the open question in NOTES.md.
- **`--until bad --until 2027-05-01` exits with 0.** The bad date is never read.

I also tried the costs that the owner has already accepted: the back of a thin wall, a hoarding that's taken for an unlisted wall, and replacing what hides a mural today. They're as the notes say, but for one wording. A larger replacement *is* named if it takes points that are seen today, which is right.

### What else I tried, and found no bug in
- **Sight lines.** I compared 1,200 random towns with a ray caster of my own, with `--breakdown` and `--until`. They had turned walls, concave outlines, national-grid positions and surveying errors. Fifteen differed: 14 have points within 4 mm of an edge, and one has a building that's rightly let off as being behind the wall.
- **Servers.** Odd cursors, base paths, 16 MiB pages, gzip, lists that change, bodies cut short, a hang, 429s and 503s. A redirect stops the run. So does the client library's retry budget, after about 20 s of a server that fails every other call.
- **Records and options.** Missing, null and repeated fields, odd dates, control characters, other scripts, 40,000 warnings into a slow pipe, and a full disk.
- **Speed.** Some cases are slower than README.md's figures suggest, though none took minutes. These took 20 to 25 s each:
  - a million points, with 300 new buildings that each hide a little;
  - a mural of 100 by 40 m with three spots, behind one dome that's filed as 30 parts of 360 corners;
  - 1,000 murals among 250,000 buildings, each with a spot a kilometer off.

## 2027-01-09, a second review, of 88c58f5
The code is the same as above, so those four bugs are still open. I looked at walls that aren't flat or square, surveying errors that run along the wall or skew it, long outlines, and the process's surroundings. I found five more bugs in the built program.

The defaults above hold, but P0 is pending. The *host* stands at x 0 to 10, y 0 to 12, and every building is 8 high unless a case says otherwise.

### Bugs, worst first
**1. Threats to a mural on a curved wall are missed, with no warning.** No surveying error is needed.
- Input: M is on a bow front, whose building is [0, 0], [3, -0.7], [7, -0.7], [10, 0], [10, 12], [0, 12]. P0 builds x 3.5 to 6.5, y -6 to -4.
- Right answer: P0 hides M, by rule 5. With the flat host, Street loses 360 of 800. The register has M's true ends, and neither README.md nor NOTES.md says that a painting has to be flat. If it has to be, this is a mural that "the records aren't enough to judge", and needs a warning.
- It did: `Murals threatened: 0 of 1.`, with no warning. It's the same if P0 resurfaces [3, -0.7] to [7, -0.7], which is 40% of the painting.
- So it is for a silo of radius 5 around [4, 3], with M from [0, 0] to [8, 0] and Street at [4, -20]. P0 builds x 2 to 6, y -8 to -5, height 10, which takes 81% of a flat wall's view. If P0 builds the tower, 600 of the 640 points are called already hidden, though only the silo stands.
- If the front bows in, to y 0.7, resurfacing its middle is missed too. Demolishing the whole building then gives `45% lost (360 of 800 points)`, and not 100%.

**2. One long, curved work that's far from every mural makes the run take minutes.**
- Input: 1,000 murals of 20 by 10 m, in 25 rows of 40, 40 m apart, from [0, 0]. Each has its own building, and a spot 20 m in front. P0 builds a noise barrier along a ring road, 0.3 m thick and 4 m high. It's an arc of radius 2,500 m around [800, 500], from -30° to 120°, in one outline of 2,000 corners. That's a corner every 6.5 m on each side, and it's at least 1.5 km from every mural.
- Right answer: `Murals threatened: 0 of 1000.`, in about a second. README.md says that work that's far from a mural adds little. The run takes 0.1 s without P0, and 0.2 s if P0 files the same barrier as 999 pieces.
- It did: the right report, after 90 s. With 500 corners it took 23 s. A half circle of 4,000 corners took 229 s, while other runs shared the machine.

**3. A small mural's demolition is missed, with no warning, if the servers differ along the wall.**
- Input: M is a mosaic from [0, 0] to [0.4, 0], from 1 up to 1.4, at its building's corner. Street is at [0.2, -5]. The office's records are all 0.4 east of the register's, so that building is at x 0.4 to 10.4, and its neighbor is at x -9.6 to 0.4. Both are at y 0 to 12. P0 demolishes the first.
- Right answer: P0 is named, as it is without the error, or at least warned of. The servers may differ by half a meter, and rule 5 says that such a mural is never left out. NOTES.md accepts missing a neighbor's "last few centimeters", but here the whole painting goes, and every point is within 0.4 m of the demolition.
- It did: `Murals threatened: 0 of 1.`, with no warning. It's the same if P0 resurfaces that building's whole front.

**4. Clearing the house next door "demolishes" the mural, if the party wall slants.** No surveying error is needed.
- Input: M's building is [0, 0], [10, 0], [6, 12], [0, 12]. Its neighbor is [10, 0], [20, 0], [20, 12], [6, 12], so the party wall is 18° off square. P0 demolishes exactly the neighbor.
- Right answer: M isn't listed, and P0 gets the warning about a close demolition. That's what happens at 14°, with [7, 12] for [6, 12]. NOTES.md says that clearing a neighbor that touches the painting is no threat, though its rule for what "has the wall in it" conflicts with that here. All of M is on a building that stays.
- It did: P0 demolishes M, Street loses 20 of 800, and `--breakdown` lists P0 as a permit to object to.

**5. A new neighbor in line with the wall is blamed, if the mural's two ends have different errors.** This one is rare: it needs a short mural or a view along the wall.
- Input: the painted building is at x 0 to 2, y 0 to 12. The register has M from [0.2, 0.4] to [2.2, 0], so each end is under half a meter off. Street is at [-19, -3.5]. P0 builds x -20 to 0, y 0 to 12, height 20.
- Right answer: M isn't listed, as when it's from [0, 0] to [2, 0]. By the office's own records, no part of P0 is in front of the painted wall (SPEC.md, rule 4).
- It did: P0 hides M, and Street loses 160 of 400.

### For the owner to decide
These follow the notes, but could hurt. I tried each.
- **One point on a wall silences "on no standing wall" for the whole mural.** Put M's building at y 1 to 12, with a side fence at x 9.8 to 10, y -0.3 to 1. Demolishing the building then gets no listing and no warning. Should a mural get a warning if much of it is on no wall? That could catch bug 1 as well.
- **A new neighbor that laps under a meter over the painting goes unsaid.** Building [9.1, 0], [9.1, -0.3], [20, -0.3], [20, 12], [10, 12], [10, 0] isn't listed. Filed as two parts, it covers 80 of 800.
- **An open application with no active revision goes unsaid.** That includes a pending tower whose plans are still a draft, and an approved permit with no revision at all.
- **A building's parts each need their own id,** or the run stops with `/buildings has B0 twice`. README.md says to send a building in parts, and doesn't mention that.
- **A spot under a bridge that's in /buildings sees nothing,** since buildings are solid to the ground. It gets a warning, but the tower isn't reported.

### What else I tried, and found no bug in
- **Known answers.** About 16,700 scenes on a flat, thick wall, with murals 0.5 to 10 m wide, views from 10° to 170°, and each end up to 0.49 m off. Every demolition, cladding, extension and tower was named rightly. Added stories and buildings behind weren't blamed, but for three neighbors as in bug 5. I also tried outlines with no area and with a keyhole.
- **Servers.** Chunked replies, a 103, a byte order mark, a gzip bomb, a login page, 3,000 pages, connections closed after each reply, a limit of one call a second, and a `Retry-After` of a day. Each gave the whole report, or exit 1 and none. A key in the URL's query wasn't printed in an error.
- **The command.** Fifteen odd dates, `--until=DATE`, odd URLs, closed or unwritable output, and stop signals. If standard error is closed or full, the warnings are lost and it still exits with 0.
- **Speed.** A mural of 100 by 40 m with 100 spots, a hoarding that's renewed under a 3 km view, and a flood wall of 2,000 corners that's raised behind 100 murals each took under 10 s.
