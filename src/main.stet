// murals [--breakdown] [--until DATE]
//
// Prints the murals that building permits would demolish, cover or hide. MURALS_URL is the mural
// register's server, and PERMITS_URL is the permit office's.
import cli
import error
import io
import settings
import system
import tasks
import time
import web
import ./office
import ./paging
import ./permits { Project }
import ./register
import ./report
import ./rules
import ./survey
import ./threats { Assessment }

// Lists the murals that building permits would demolish, cover or hide, by earliest work date.
// Set MURALS_URL to the mural register's server, and PERMITS_URL to the permit office's.
data Options {
  breakdown: Bool,    // add what's lost when, and which pending permits to object to
  until: time.Date?,  // leave out work that starts after DATE, written as 2027-06-30
}

Options is cli.Cli { until as "--until DATE" }

const server_failed: u8 = 1
const bad_setting: u8 = 2
const output_lost: u8 = 3

fn connect() -> (web.Client, web.Client) {
  murals_url = settings.url("MURALS_URL") else fail error.other("MURALS_URL isn't set")
  permits_url = settings.url("PERMITS_URL") else fail error.other("PERMITS_URL isn't set")
  (paging.client(murals_url), paging.client(permits_url))
}

// The projects are those that were assessed, in the applications' order.
data Findings { assessments: List<Assessment>, projects: List<Project> }

fn assess_city(register_api: web.Client, office_api: web.Client, options: Options) -> Findings {
  // The assessments come from all three of the lists that were read, less any later work.
  claim if succeeds {
    any register.read_murals(_) returned murals {
      any office.read_projects(_) returned all_projects {
        any office.read_buildings(_) returned buildings {
          projects = permits.starting_by(all_projects, options.until)
          result.projects == projects
            and result.assessments.size == murals.size
            and every at, found in result.assessments {
              found.mural == murals[at]
                and rules.has_right_views(found, buildings, projects)
                and rules.has_right_threats(found, buildings, projects)
                and rules.has_right_doubts(found, buildings, projects)
                and rules.has_right_breakdowns(found, buildings, options.breakdown)
            }
        }
      }
    }
  }

  // No work that starts after the date is named, warned of or objected to.
  claim if succeeds and options.until is some(last_day) {
    (every project in result.projects { project.revision.work_starts <= last_day })
      and every found in result.assessments { rules.has_nothing_after(found, last_day) }
  }

  (murals, (all_projects, buildings)) = tasks.all(
    () => register.read_murals(register_api) catch e {
      fail error.other("the mural register: {e}")
    },
    () => (office.read_projects(office_api), office.read_buildings(office_api)) catch e {
      fail error.other("the permit office: {e}")
    },
  )
  projects = permits.starting_by(all_projects, options.until)
  assessments = survey.survey(murals, buildings, projects, options.breakdown)
  if options.until is some(last_day) {
    prove every found in assessments { rules.has_nothing_after(found, last_day) } by {
      rules.later_work_is_unsaid(found, buildings, projects, last_day)
    }
  }

  Findings { assessments, projects }
}

fn Findings.output(self, options: Options) -> Text {
  text = report.report(@assessments, options.until)
  if options.breakdown { text + report.objections(@assessments, @projects) } else { text }
}

fn main() -> u8 {
  // It prints the whole report on the records that it read, or else says that it didn't.
  claim if assess_city failed _ { result == server_failed and io.printed() == "" }
  claim if result == 0 and assess_city called {
    any assess_city(_, _, options) returned findings { io.printed() == findings.output(options) }
  }

  claim before assess_city(_, _, options) { cli.read<Options> returned options }

  options = cli.read<Options>("murals") catch e { return cli.report(e) }
  (register_api, office_api) = connect() catch e { return io.report(bad_setting, "murals: {e}") }
  findings = assess_city(register_api, office_api, options) catch e {
    return io.report(server_failed, "murals: {e}")
  }

  for warning in report.warnings(findings.assessments) {
    Log.line("murals: warning: {system.unquoted_line(warning)}")
  }

  io.with_stdout(add => add(findings.output(options))) catch e {
    return io.report(output_lost, "murals: the report is incomplete: {e}")
  }

  0
}
