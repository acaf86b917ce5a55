// Runs the real main on a simulated machine, for the worked cases.
import server/scenarios { CommandResult, run_command, write_file }
import ../main

// The rows of each file, and any other options. With no groups, that option is left out.
pub data Files {
  groups: Text? = none,
  licenses: Text,
  placements: Text,
  layouts: Text,
  options: Text = "",
  more_headings: Text = "",  // These end the placements file's header.
}

pub fn Files.run(self) -> CommandResult {
  var result = CommandResult {}
  scenarios.run(main.main, autostart: false, () => {
    write_file("licenses.csv", "license,picture,countries,media,from,to,copies\n{@licenses}")
    write_file("layouts.csv", "layout,pictures,layouts\n{@layouts}")
    write_file(
      "placements.csv",
      "placement,campaign,layout,country,medium,from,to,copies{@more_headings}\n{@placements}",
    )

    var option = ""
    if @groups is some(rows) {
      write_file("groups.csv", "group,kind,members\n{rows}")
      option = "--groups groups.csv "
    }

    result = run_command("{@options} {option}licenses.csv placements.csv layouts.csv")
  })

  result
}

pub fn Files.expect_report(self, exit_code: u8, report: Str) {
  expect @run() == CommandResult { exit_code, stdout: "{report}\n" }
}

pub fn Files.expect_mistake(self, message: Str) {
  expect @run() == CommandResult { exit_code: 2, stderr: "clearance: {message}\n" }
}
