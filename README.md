# Murals About to Vanish
Joins a city's mural register to its building permits, and lists the murals that would be demolished, covered or hidden, by earliest work date. It casts sight lines from each mural's viewing spots to points on the painting, and says what share of each view would be lost.

## Running it
Build it with `stet build`, which writes tmp/main. MURALS_URL and PERMITS_URL say where the two servers are. To try it on the small city in demo/:

    timeout 10 python3 -m http.server 8123 --bind 127.0.0.1 --directory demo >/dev/null 2>&1 &
    sleep 1
    MURALS_URL=http://127.0.0.1:8123/register PERMITS_URL=http://127.0.0.1:8123/office tmp/main

It prints:

    2027-03-15  Night Shift (M-2)
      Permit P-103, revision 1, demolishes it from 2027-03-15: Clear the old cannery
      View from Dock Road: 100% lost (1152 of 1152 points)

    2027-05-03  The Heron (M-1)
      Permit P-101, revision 2, hides it from 2027-05-03: Flats on the car park
      Permit P-102, revision 1, hides it from 2027-09-06: Market hall
      View from Market Square: 72% lost (2220 of 3100 points, with 100 more already hidden)
      View from Mill Bridge: 0% lost (0 of 3112 points, with 88 more already hidden)

    2027-07-12  Marigolds (M-3)
      Permit P-104, revision 1, covers it from 2027-07-12: Insulate the ground floor
      View from School Gate: 38% lost (480 of 1280 points)

    Murals threatened: 3 of 4.

It exits with 0 after a report, whether or not anything is threatened. It exits with 1, and prints no report, if a server fails or sends records that make no sense. A bad setting gives 2, and a report that couldn't be written gives 3. NOTES.md has the finer rules, such as what counts as covered.

## What the servers send
Each list is read by `GET`, a page at a time. A page may have up to 16 MiB, and unknown fields are ignored.

    {"version": "41", "total": 250, "items": [...], "next": "abc"}

`total` is the size of the whole list. `next` is sent back as `?cursor=abc`, and is null or missing on the last page. `version` changes whenever the list does, and /applications and /revisions share one.

| Server | List | Each item has |
|-|-|-|
| MURALS_URL | /murals | `id`, `title`, `left`, `right`, `bottom`, `top`, and `spots`, each with `name`, `position` and `eye_height` |
| PERMITS_URL | /applications | `id`, `title`, and `status`: pending, approved, denied, withdrawn, expired or completed |
| PERMITS_URL | /revisions | `permit` (an application's id), `number`, `work_starts` (as 2027-03-15), `works`, and `status`: active, draft, superseded, rejected or withdrawn |
| PERMITS_URL | /buildings | `id`, `outline` and `height`, for what stands today |

| A work's `kind` | It has |
|-|-|
| demolish | `outline`, inside which everything comes down |
| resurface | `start`, `end`, `bottom` and `top`, of a face that's clad or painted over |
| build | `outline` and `height` |

A position is `[east, north]`, in meters on a flat grid that both servers share, such as UTM. An outline is three or more positions. All heights, including an eye's, are meters above one shared level. `left` and `right` are a painting's ends as someone who faces it sees them. A building is solid from the ground to a flat roof, so one with several heights or an inner court is sent in parts.

## What's proved, and what's tested
Proved:
- The revision that's picked for a permit is its highest-numbered active one. One is picked for every pending or approved application that has any, and for no other.
- A view's loss is exactly the number of sample points that no nearby building hides today and that some nearby work takes. So a hidden point is never a new loss, and a point that two projects block counts once.
- A project is only blamed for hiding a mural if it builds something with a corner in front of the wall. A project that only builds behind the wall is never named at all.
- If any view loses a point, a project is named. Every mural with a named project is on the list that the report is written from, dated by the earliest of their starts, and that list is in date order.
- A percentage is within one point of the exact ratio of its two counts. It's 0% only if nothing is lost, and 100% only if everything is.

Only tested:
- Whether a given sight line meets a given building, and finding the buildings and work near a mural. Both are compared with a separate model, on random scenes.
- Where the sample points are, and telling that the wall itself is demolished or covered.
- Reading the servers, including paging, retries and permits that change during a run, and the report's wording.
- Speed: a made-up city of 250,000 buildings, 25,000 permits and 2,500 threatened murals takes about 15 seconds.

The ranges of numbers are checked at run time, as they're read.
