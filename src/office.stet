// The permit office's server, which also has the buildings that stand today.
import error
import json { Json }
import time
import web
import ./map { Building }
import ./paging
import ./permits { Application, Face, Project, Revision, RevisionStatus, Work }
import ./wire { Meters, Position, Ring, length, outline, point }

data RevisionRecord is Json {
  permit: Text,
  number: Int,
  status: RevisionStatus,
  work_starts: time.Date,
  works: List<WorkRecord>,
}

type WorkRecord = demolish(DemolishRecord) | resurface(ResurfaceRecord) | build(BuildRecord)
WorkRecord is Json { tag = :member("kind") }

data DemolishRecord { outline: Ring }

data ResurfaceRecord { start: Position, end: Position, bottom: Meters, top: Meters }
  where bottom < top, "its top isn't above its bottom"

data BuildRecord { outline: Ring, height: Meters }

data BuildingRecord is Json { id: Text, outline: Ring, height: Meters }

pub fn read_projects(api: web.Client) -> List<Project> {
  // The projects come from the last reading alone.
  claim if succeeds {
    last read_permits returned lists and result == permits.projects(lists.0, lists.1)
  }

  (applications, revisions) = paging.until_steady(() => read_permits(api))

  known = Set.of(applications.map(application => application.id))
  if revisions.first_where(revision => not known.has(revision.permit)) is some(orphan) {
    fail error.other("permit {orphan.permit} has a revision but no application")
  }

  permits.projects(applications, revisions)
}

// The two lists share a version, so that old applications are never paired with new revisions.
fn read_permits(api: web.Client) -> (List<Application>, List<Revision>) {
  claim if succeeds {
    any paging.read_list<Application>(_, _, _) returned applications {
      any paging.read_list<RevisionRecord>(_, _, _) returned revisions {
        applications.version == revisions.version
          and result.0 == applications.items
          and result.1 == revisions.items.map(record => record.to_revision())
      }
    }
  }

  applications = paging.read_list<Application>(api, "applications", application => application.id)
  revisions = paging.read_list<RevisionRecord>(api, "revisions", revision => {
    "{revision.permit} revision {revision.number}"
  })

  if revisions.version != applications.version { fail paging.Changed {} }
  (applications.items, revisions.items.map(record => record.to_revision()))
}

pub fn read_buildings(api: web.Client) -> List<Building> {
  claim if succeeds {
    last paging.read_list<BuildingRecord> returned list and result.size == list.items.size
  }

  list = paging.until_steady(() => {
    paging.read_list<BuildingRecord>(api, "buildings", building => building.id)
  })

  list.items.map(record => Building {
    outline: outline(record.outline),
    height: length(record.height),
  })
}

fn RevisionRecord.to_revision(self) -> Revision {
  works = @works.map(work => work.to_work())
  Revision { permit: @permit, number: @number, status: @status, work_starts: @work_starts, works }
}

fn WorkRecord.to_work(self) -> Work {
  match self {
    :demolish(work) => :demolish(outline(work.outline))
    :resurface(work) => :resurface(Face {
      start: point(work.start),
      end: point(work.end),
      bottom: length(work.bottom),
      top: length(work.top),
    })
    :build(work) => :build(Building { outline: outline(work.outline), height: length(work.height) })
  }
}
