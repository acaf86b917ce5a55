// The program's files as a test gives them, and the two ways to try them: by running the real main
// on a simulated machine, or by reading them straight into a ledger, which is quicker.
import server/scenarios { CommandResult, run_command, write_file }
import ../campaigns { excerpt }
import ../catalog { Catalog }
import ../clearance { clear }
import ../groups { GroupsByKind }
import ../input/groups_file { read_groups }
import ../input/layouts_file { read_layouts }
import ../input/licenses_file { read_licenses }
import ../input/placements_file { read_placements }
import ../ledger { Ledger }
import ../main
import ../plan { plan_for }
import ../report { report }
import ../terms { License }

pub const placements_header = "placement,campaign,layout,country,medium,from,to,copies"

// Each of these puts a file's usual header above its rows.
pub fn groups_csv(rows: Str) -> Text { "group,kind,members\n{rows}" }

pub fn licenses_csv(rows: Str) -> Text { "license,picture,countries,media,from,to,copies\n{rows}" }

pub fn placements_csv(rows: Str) -> Text { "{placements_header}\n{rows}" }

pub fn layouts_csv(rows: Str) -> Text { "layout,pictures,layouts\n{rows}" }

// The whole text of each file, and any other options. With no groups, that option is left out.
pub data Files {
  licenses: Text,
  placements: Text,
  layouts: Text,
  groups: Text? = none,
  options: Text = "",
}

pub fn Files.of_rows(
  licenses: Str,
  placements: Str,
  layouts: Str,
  groups: Str? = none,
  options: Str = "",
) -> Files {
  Files {
    licenses: licenses_csv(licenses),
    placements: placements_csv(placements),
    layouts: layouts_csv(layouts),
    groups: groups.map(rows => groups_csv(rows)),
    options,
  }
}

pub fn Files.arguments(self) -> Text {
  groups = if @groups is none { "" } else { "--groups groups.csv " }
  "{@options} {groups}licenses.csv placements.csv layouts.csv"
}

// Plays the scene on a simulated machine that has the files and the command.
pub fn Files.on_machine(self, scene: fn()) {
  scenarios.run(main.main, autostart: false, () => {
    write_file("licenses.csv", @licenses)
    write_file("placements.csv", @placements)
    write_file("layouts.csv", @layouts)
    if @groups is some(text) { write_file("groups.csv", text) }
    scene()
  })
}

pub fn Files.run(self) -> CommandResult {
  var result = CommandResult {}
  @on_machine(() => { result = run_command(@arguments()) })
  result
}

pub fn Files.expect_report(self, exit_code: u8, printed: Str) {
  expect @run() == CommandResult { exit_code, stdout: "{printed}\n" }
}

pub fn Files.expect_mistake(self, message: Str) {
  expect @run() == CommandResult { exit_code: 2, stderr: "clearance: {message}\n" }
}

// Where main would have no groups file, this reads one with no rows. That has to come to the same.
fn Files.groups_by_kind(self) -> GroupsByKind { read_groups(@groups else groups_csv("")) }

fn Files.cleared_by(self, catalog: Catalog) -> Ledger {
  layouts = read_layouts(@layouts, catalog)
  clear(catalog, read_placements(@placements, layouts, catalog.groups))
}

pub fn Files.cleared(self) -> Ledger { @cleared_by(read_licenses(@licenses, @groups_by_kind())) }

// These licenses stand in for those in the file.
pub fn Files.cleared_with(self, licenses: List<License>) -> Ledger {
  @cleared_by(Catalog(licenses, @groups_by_kind()))
}

pub fn agency_report(ledger: Ledger) -> Text { report(excerpt(ledger, plan_for(ledger), :all)) }
