// Decides which permits count, and what each one would do.
import json { Json }
import time
import ./map { Building, Millimeters, Outline, Point }

pub table ApplicationStatus | is_open: Bool {
  pending                   | true
  approved                  | true
  denied                    | false
  withdrawn                 | false
  expired                   | false
  completed                 | false
}

pub type OpenStatus = ApplicationStatus where it is :pending | :approved

pub data Application { id: Text, title: Text, status: ApplicationStatus }
pub Application is Json

pub type RevisionStatus = active | draft | superseded | rejected | withdrawn

// One version of a permit's plans. It lists all of the work, and not just what has changed.
pub data Revision {
  permit: Text,
  number: Int,
  status: RevisionStatus,
  work_starts: time.Date,
  works: List<Work>,
}

pub type Work =
  | demolish(Outline)  // Everything inside the outline comes down.
  | resurface(Face)    // The face is clad, rendered or painted over.
  | build(Building)

// A part of a wall's surface. Its ends may come in either order.
pub data Face { start: Point, end: Point, bottom: Millimeters, top: Millimeters }

// An open application, with the one revision of it that counts. Every mural that it threatens
// shares that revision, which may have thousands of works.
pub data Project { title: Text, status: OpenStatus, revision: Frozen<Revision> }

spec fn is_latest_active(revision: Revision, revisions: [Revision]) -> Bool {
  revision.status is :active and every other in revisions {
    if other.permit == revision.permit and other.status is :active {
      other.number <= revision.number
    }
  }
}

spec fn has_active(permit: Text, revisions: [Revision]) -> Bool {
  any revision in revisions { revision.permit == permit and revision.status is :active }
}

// Returns a project for each open application that has an active revision.
pub fn projects(applications: [Application], revisions: [Revision]) -> List<Project> {
  // Only a permit's latest active revision counts.
  claim every project in result {
    revisions.has(project.revision.value) and is_latest_active(project.revision.value, revisions)
  }

  // Just the open applications that have one are there, and each is there once. So none is
  // overlooked, or judged by two of its revisions.
  claim result.map(project => (project.revision.permit, project.title, project.status))
    == applications
      .filter(
        application => application.status is :pending | :approved
          and has_active(application.id, revisions)
      )
      .map(application => (application.id, application.title, application.status))

  latest = latest_active_positions(revisions)
  var found = List<Project>()
  for application in applications {
    if application.status.is_open and latest.get(application.id) is some(at) {
      found.push(Project {
        title: application.title,
        status: application.status,
        revision: Frozen.of(revisions[at]),
      })
    }
  }

  found
}

spec fn is_after(date: time.Date, until: time.Date?) -> Bool {
  until is some(last_day) and date > last_day
}

// Leaves out the projects that start after `until`, if there is one. This takes projects and not
// revisions, so that a permit whose work was put off doesn't fall back on its earlier plans.
pub fn starting_by(candidates: [Project], until: time.Date?) -> List<Project> {
  // Just the later ones go, and the rest keep their order and their revisions.
  claim result == candidates.filter(project => not is_after(project.revision.work_starts, until))

  // If none is later, the date changes nothing.
  claim if every project in candidates { not is_after(project.revision.work_starts, until) } {
    result == candidates
  }

  last_day = until else return candidates
  candidates.filter(project => project.revision.work_starts <= last_day)
}

// Returns where each permit's latest active revision is in the list.
fn latest_active_positions(revisions: [Revision]) -> Map<Text, Size> {
  claim every permit, at in result {
    at < revisions.size
      and revisions[at].permit == permit
      and is_latest_active(revisions[at], revisions)
  }

  claim every revision in revisions {
    revision.status is not :active or result.has(revision.permit)
  }

  var latest = Map<Text, Size>()
  for at, revision in revisions {
    if revision.status is not :active { continue }
    if latest.get(revision.permit) is some(best) and revisions[best].number >= revision.number {
      continue
    }

    latest[revision.permit] = at
  }

  latest
}
