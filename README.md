# Murals About to Vanish
A mural program often learns too late that a wall is coming down, or that a new building will hide it. This command gives warning in time. It reads a city's mural register from one server, and its building permits from another. It then lists the murals that would be demolished, covered or hidden, starting with the one whose work begins first.

The register gives each mural some *spots* that people see it from. The command spreads a grid of *points* over the painting, and follows the line of sight from each spot to each point. That tells it what share of each view would be lost.

## Running it
The settings MURALS_URL and PERMITS_URL say where the two servers are. These commands build the program, serve the small city in demo/ for a minute, and report on it:

    stet build
    timeout 60 python3 -m http.server 8123 --bind 127.0.0.1 --directory demo >/dev/null 2>&1 &
    sleep 1
    export MURALS_URL=http://127.0.0.1:8123/register PERMITS_URL=http://127.0.0.1:8123/office
    tmp/main

The last one prints:

    2027-03-15  Night Shift (M-2)
      Permit P-103, revision 1, demolishes it from 2027-03-15: Clear the old cannery
      View from Dock Road: 100% lost (1152 of 1152 points)

    2027-05-03  The Heron (M-1)
      Permit P-101, revision 2, hides it from 2027-05-03: Flats on the car park
      Permit P-102, revision 1, hides it from 2027-09-06: Market hall
      View from Market Square: 72% lost (2220 of 3100 points, with 100 more already hidden)
      View from Mill Bridge: 0% lost (0 of 3112 points, with 88 more already hidden)

    2027-07-12  Marigolds (M-3)
      Permit P-104, revision 1, covers it from 2027-07-12: Insulate the ground floor
      View from School Gate: 38% lost (480 of 1280 points)

    Murals threatened: 3 of 4.

A permit counts while it's pending or approved, since a pending one can still be objected to. It goes by its active revision with the highest number, so a later draft, or one that's rejected or withdrawn, changes nothing. Work whose start date has passed counts too, since it may be under way.

A view's loss is a share of the points that its spot sees today, and not of the whole painting. Work on the wall itself is listed even if no spot sees it. NOTES.md has the finer rules, such as what counts as covered.

The program exits with 0 after a report, whether or not anything is threatened. It exits with 1, and prints no report, if a server fails or sends records that make no sense. A bad setting gives 2, and a report that couldn't be written gives 3.

## The breakdown
`tmp/main --breakdown` adds what's lost when, and which permits are worth an objection. The rest of the report, the warnings and the exit codes stay the same. For the demo, it prints:

    2027-03-15  Night Shift (M-2)
      Permit P-103, revision 1, demolishes it from 2027-03-15: Clear the old cannery
      View from Dock Road: 100% lost (1152 of 1152 points)
        Lost by 2027-03-15: 100% (1152 of 1152)
        Permit P-103 (approved) takes 100% (1152 of 1152), and stopping it saves 100% (1152 of 1152)

    2027-05-03  The Heron (M-1)
      Permit P-101, revision 2, hides it from 2027-05-03: Flats on the car park
      Permit P-102, revision 1, hides it from 2027-09-06: Market hall
      View from Market Square: 72% lost (2220 of 3100 points, with 100 more already hidden)
        Lost by 2027-05-03: 52% (1600 of 3100)
        Lost by 2027-09-06: 72% (2220 of 3100)
        Permit P-101 (approved) takes 52% (1600 of 3100), and stopping it saves 28% (880 of 3100)
        Permit P-102 (pending) takes 43% (1340 of 3100), and stopping it saves 20% (620 of 3100)
        Stopping every pending permit saves 20% (620 of 3100)
      View from Mill Bridge: 0% lost (0 of 3112 points, with 88 more already hidden)

    2027-07-12  Marigolds (M-3)
      Permit P-104, revision 1, covers it from 2027-07-12: Insulate the ground floor
      View from School Gate: 38% lost (480 of 1280 points)
        Lost by 2027-07-12: 38% (480 of 1280)
        Permit P-104 (pending) takes 38% (480 of 1280), and stopping it saves 38% (480 of 1280)
        Stopping every pending permit saves 38% (480 of 1280)

    Murals threatened: 3 of 4.

    Pending permits to object to: 2.
    2027-07-12  Permit P-104, revision 1: Insulate the ground floor
      covers Marigolds (M-3); no other threat
    2027-09-06  Permit P-102, revision 1: Market hall
      hides The Heron (M-1); other threats: 1 approved, 0 pending

A view that loses something gets up to three kinds of line. Each share is out of the points that its spot sees today.

| Line | What it counts |
|-|-|
| `Lost by DATE` | The loss from all work that starts on or before that date. There's a line for each date on which it grows, so the first may be later than the mural's own date. |
| `Permit ID (STATUS) takes …, and stopping it saves …` | It *takes* what the view would lose if it were the only permit. Stopping it *saves* the points that no other permit takes, however late that other starts, unless `--until` leaves it out. |
| `Stopping every pending permit saves` | The lost points that no approved permit takes. It's there if a pending permit takes any of this view. |

**The savings needn't add up to the loss,** because a point that two permits take isn't saved by stopping either one. The flats and the market hall both hide 720 of The Heron's points. So stopping the flats saves 880, and stopping the hall saves 620, but the loss is 880 + 620 + 720 = 2220. For the same reason, stopping every pending permit can save more than the sum of their own savings. If two of them each hide a whole view, stopping either saves nothing, and stopping both saves it all.

The list at the end has every pending permit that's named for a mural, by start date, even if stopping it saves nothing or no spot sees its harm. One that's only warned of isn't there. Under each are its murals, with how many other permits are named for them.

## Only as far as a date
`tmp/main --until 2027-06-30` leaves out all work that starts after that date. Work that starts on it still counts, and so does work that's under way. The date may be in the past. For the demo, it prints:

    2027-03-15  Night Shift (M-2)
      Permit P-103, revision 1, demolishes it from 2027-03-15: Clear the old cannery
      View from Dock Road: 100% lost (1152 of 1152 points)

    2027-05-03  The Heron (M-1)
      Permit P-101, revision 2, hides it from 2027-05-03: Flats on the car park
      View from Market Square: 52% lost (1600 of 3100 points, with 100 more already hidden)
      View from Mill Bridge: 0% lost (0 of 3112 points, with 88 more already hidden)

    Murals threatened by 2027-06-30: 2 of 4.

**This isn't the whole report,** so the count's line gives the date. Its second number is still the whole register. The murals, their permits, each view's loss and the warnings about close work all come from the work that's left. So Marigolds, whose work starts in July, isn't listed. The other warnings don't depend on permits, and stay.

A permit goes by its latest active revision. If that starts after the date, the permit is left out, even if an earlier revision would have started sooner.

With `--breakdown`, in either order, the added lines and the permits to object to come from that same work. So a saving is what's saved by the date, and later work may still take those points.

A date that's missing, or isn't a real date in that form, is a bad setting, and no server is asked. If the option is given twice, only the last is read. All records are still read, and a bad one stops the run whatever its date.

## Warnings
A mural that the records aren't enough to judge may only seem safe, so it's worth a visit. Warnings about it go to standard error, after `murals: warning: `, whether or not it's listed. They change neither the report nor the exit code. Murals keep the register's order, and each one's warnings come in this order:

| Warning | What it means |
|-|-|
| `mural M can't be seen from S today` | Standing buildings hide all of it from that spot, so that view can't lose anything. The register may have put the mural or the spot inside a building. |
| `mural M has no viewing spots` | It can be reported as demolished or covered, but never as hidden, even by a tower. |
| `mural M is on no standing wall` | Nothing in /buildings ends within half a meter of any of its points, leaving out what's over half a meter below the painting. Its wall isn't listed, or one of the two is in the wrong place, so work on that wall may be misjudged. |
| `mural M is only partly on a standing wall` | A building carries some of its points, but none carries another that's over half a meter from both of its ends. The wall may be curved, or the two may be out of line, so threats to that part may be missed. |
| `permit P has a demolition within half a meter of mural M` | The demolition's outline comes that close to a point, in any direction on the ground, but the permit isn't named as demolishing the mural. It's given once for each permit, in the applications' order. |
| `permit P has a resurfacing within half a meter of mural M` | A resurfaced face comes that close to a point, heights included, but the permit isn't named for the mural at all. It's given in the same way. |

The records can't always tell a thin wall from what touches it. The two servers may differ by half a meter, so a painted garden wall with a shed behind it looks the same as a painted shed with a hoarding in front. That's why a close demolition or resurfacing is always either named or warned of, unless `--until` leaves it out.

## Limits
The register's *line* is the straight line between a painting's two ends. The permit office may have the wall up to half a meter from it.

These may pass as safe:
- **A new wall that isn't wholly in front of what stands.** One that overlaps the painted building by over 5 mm, or is filed in that building's outline, may be taken for the painted wall if it stays within half a meter of the register's line. So may one that goes up behind another wall that close, such as a hoarding or a planter. A new building that swallows a painted garden wall can go unsaid in the same way.
- **A shallow new building beside the painting,** if the servers differ so that it's wholly behind the register's line. It hides nothing, even from a view along the wall.
- **A curved painting that's registered in one piece.** Threats to the part that leaves the straight line are missed or undercounted, with only the warning that it's partly on a wall.
- **A mural that no spot seems to see.** A tower in front of it isn't listed, and the warning names no permit. That happens to a spot at a window or a door, or under a bridge, and can happen to a thin painted wall with a shed behind it.
- **A narrow new building between the sample points,** which are up to 25 cm apart. On a painting that's over 250 m long or high they're further apart, and other work can fall between them too.
- **An open application with no active revision,** such as one whose plans are still a draft.
- **With `--until`, a permit whose latest revision starts after the date,** even if an older active one starts in time.

These may be blamed or warned of, though they do no harm:
- **Clearing or cladding next door** gets a warning if it comes within half a meter of a point. If the party wall slants behind the painting, or the neighbor seems to overlap it, clearing it may be said to demolish the mural.
- **Demolishing a low wall** is said to demolish a painting above it, if nothing else carries that.
- **Demolishing a hoarding** is said to demolish the mural, if the thin painted wall behind it is missing from /buildings. The hoarding is taken for that wall.
- **Resurfacing the back of a thin wall** is said to cover its front.
- **A kiosk beside the painting** blocks a view along the wall, even if there's a real passage behind it of up to half a meter.
- **A new building behind the wall** goes by the register's line at points that nothing carries, such as an end that seems to overhang.
- **A new building in front of a wall that already covers the mural,** if that wall stands so close to the register's line that it's taken for the painted one. The points behind it count as in sight today.
- **A painting that spans a gap,** such as an archway between two buildings, is said to be only partly on a standing wall.

These can trouble a run:
- **A redirect isn't followed,** so it stops the run.
- **A server that keeps failing stops the run,** even if each call works on its second try. One that failed every other call was given up on after about 20 seconds.
- **Warnings are lost if standard error is closed or full,** and the exit code is still 0.
- **A bad `--until` date goes unnoticed** if a good one follows it.
- **Long outlines are slow.** One work of 2,000 corners that curves round 1,000 murals took about 10 seconds, though it was far from all of them. It's much quicker if it's filed in pieces.

## What the servers send
Each list is read by `GET`, a page at a time. A page may have up to 16 MiB, and unknown fields are ignored.

    {"version": "41", "total": 250, "items": [...], "next": "abc"}

`total` is the size of the whole list. `next` is sent back as `?cursor=abc`, and is null or missing on the last page. `version` changes whenever the list does, and /applications and /revisions share one.

| Server | List | Each item has |
|-|-|-|
| MURALS_URL | /murals | `id`, `title`, `left`, `right`, `bottom`, `top`, and `spots`, each with `name`, `position` and `eye_height` |
| PERMITS_URL | /applications | `id`, `title`, and `status`: pending, approved, denied, withdrawn, expired or completed |
| PERMITS_URL | /revisions | `permit` (an application's id), `number`, `work_starts` (as 2027-03-15), `works`, and `status`: active, draft, superseded, rejected or withdrawn |
| PERMITS_URL | /buildings | `id`, `outline` and `height`, for what stands today, including freestanding walls |

| A work's `kind` | It has |
|-|-|
| demolish | `outline`, inside which everything comes down |
| resurface | `start`, `end`, `bottom` and `top`, of a face that's clad or painted over |
| build | `outline` and `height` |

A position is `[east, north]`, in meters on a flat grid that both servers share, such as UTM. An outline is three or more positions. All heights, including an eye's, are meters above one shared level. `left` and `right` are a painting's ends as someone who faces it sees them. A painting is taken to be flat between them, so register a curved one in flat pieces. A building is solid from the ground to a flat roof, so one with several heights or an inner court is sent in parts, each with its own id.

## What's proved, and what's tested
Stet's compiler proves some of the program's rules for every possible input, and the rest are tested on examples. `stet prove --thorough` checks the proofs, and `stet test --thorough --scripts` runs the tests.

In short, the counting, naming and sorting are proved. They start from what each building or piece of work does to each point. **Whether it really hides, covers or demolishes that point is mostly only tested,** and the limits above are cases where that's wrong. Below, "found" marks where a proof relies on that tested step. src/rules.stet has the exact statements about a mural's threats and losses.

### Proved
The right permits count.
- Each pending or approved application that has an active revision counts once, by its latest active one. No other counts.
- `--until` leaves out just the permits that start after its date, and brings back no earlier revision. No later work is named, counted or picked for a warning.

The losses and the names are right.
- Every part of a painting is within 12.5 cm of a point, across and up, unless the painting is over 250 m long or high.
- A view loses exactly the points that its spot is found to see today, and that some work is found to take. So a point that's already hidden is never a new loss, and a point that two permits block counts once.
- A permit is named for a mural just if it's found to demolish or cover a point, or to hide one that a spot sees today. It's named once, for the worst of those.
- The program saves time by looking only near each mural, and that never changes an answer.

Doubts are raised.
- If a side of a demolition comes within half a meter of a point, its permit is either named as demolishing the mural or picked for a warning. If a resurfacing comes that close, its permit is either named or picked for one. Only work that's found to be close gets such a warning.
- A mural is marked as on no standing wall just if no wall is found under any of its points. It's marked as only partly on one just if a wall is found under some, and none under a point that's over half a meter from both ends.

Some buildings never block a view.
- A new building neither hides nor covers a point if it's wholly behind the face of the wall that's found there. Where no wall is found, and for buildings that stand today, that goes by the register's line. Finding the face is only tested, and so is following one that's askew.
- A building doesn't hide a point if it's well out of the way, as when it's behind the viewer. That means that a straight line on the ground separates it from the line of sight, and from the ground a meter in front of the point, behind it and to each side.

Others always do. The last two of these leave out a new building that's behind the wall's face, give or take 5 mm.
- A new wall takes a point below its roof from every spot, if it's found in line with that point, within half a meter, and wholly in front of every wall that could carry it. It covers the point, unless a standing building already does.
- Nobody sees through the side of a building below its roof, where that side is over half a meter in front of the register's line. That holds right up to the line if the building is all in front of it, and isn't taken for the painted wall.
- A wing that stands between a spot and a point, and is taller than both, hides the point, whichever building's outline it's filed in. That's proved for a wing with a straight side that starts no more than half a meter in front of the register's line, and reaches out past both that half meter and the line of sight.

The report's figures and order are right.
- Every mural with a named permit is put in the list once, and no other is. The list is in order of each mural's earliest work, and ties keep the register's order. A line is made for every permit that's named.
- A percentage is less than one away from the exact share. It's 0% only if nothing is lost, and 100% only if everything is.
- The breakdown has just the permits that would cost a view something alone, and that's what each is said to take. What stopping one is said to save, or stopping every pending one, is exactly how much less the view would lose.
- A view's loss by date has each date on which a point is first lost. It only grows, and ends at the view's whole loss. Asking for a breakdown changes no other figure.
- The permits that are gathered for objections are just the pending ones that are named for a mural. Sorting them by date loses none.

No report comes from part of the records.
- A list is only accepted if its pages share one version, and together have as many items as each of them promised. The applications and the revisions share their version too.
- No corner of an outline, and no spot of a mural, is dropped when it's converted from the servers' form.
- If reading fails, nothing goes to standard output and the exit code is 1. If the program reads the records and exits with 0, it has printed the whole report on them.

Two more things are checked each time that a record is read: that its numbers are in range, and that each spot is measured from its own mural's wall.

### Only tested
- **What one building or piece of work does to one point** is only tested, beyond the facts above. So is finding the wall under a point, noticing that a whole lot is cleared around a mural, and giving no warning about work that's further off than half a meter.
  - The program is compared with a separate model on random towns, which have concave outlines, hoardings, low walls and every kind of work. That model follows the same rules, and leaves out the warnings.
  - Other tests check what would really be lost or in doubt. They draw thin walls, low walls, extensions, wings, new walls and cleared lots with surveying errors, and bent screens without.
- **Getting the records** is tested against fake servers. That includes reading the options, asking for the right pages, retrying, starting again when a list changes, accepting a good list, refusing a repeated id, and reading each field as it was sent. The program has to take a server's word for `version` and `total`.
- **The wording** of the report and the warnings is tested, along with the order of their lines. That includes that `--breakdown` only adds lines, that `--until` changes only the count's line if no work is later, and what's said under each permit to object to.
- **Speed** is tested on the built program. A made-up city of 250,000 buildings, 25,000 permits and 2,500 threatened murals takes about 5 seconds, with or without `--breakdown` or `--until`. The breakdown of a view with a million points and 300 permits takes about 3. Work that's off to one side of a mural and its views adds little.
