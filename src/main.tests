// These tests run the real main on a simulated machine.
import random
import server/scenarios { CommandResult, run_command, start_command }
import ./testing/agencies { random_agency }
import ./testing/agency_files { files_of }
import ./testing/files { Files, agency_report, placements_csv }

const example_licenses: [u8] = embed "../example/licenses.csv"
const example_placements: [u8] = embed "../example/placements.csv"
const example_layouts: [u8] = embed "../example/layouts.csv"
const example_report: [u8] = embed "../example/report.txt"

fn example() -> Files {
  Files {
    licenses: example_licenses.utf8_lossy(),
    placements: example_placements.utf8_lossy(),
    layouts: example_layouts.utf8_lossy(),
  }
}

// Runs the example with these placements in place of its own.
fn run_placements(rows: Str) -> CommandResult {
  Files { ..example(), placements: placements_csv(rows) }.run()
}

test "the example gives its report, and exits with 1" with scenarios {
  expect example().run() == CommandResult { exit_code: 1, stdout: example_report.utf8_lossy() }
}

test "it exits with 0 if every placement is cleared" with scenarios {
  result = run_placements("P,C,collage,fr,web,2027-05-01,2027-05-31,9\n")
  expect result.exit_code == 0 and result.stdout.starts_with("Cleared: 1 of 1 placement\n")
  expect not result.stdout.contains("UNCOVERED")
}

test "the file's order decides, and a last placement that only lacks days exits with 1"
    with scenarios {
  first = "Z,C,collage,DE,print,2027-05-01,2027-05-01,99999\n"
  printed = run_placements("{first}A,C,collage,DE,print,2027-05-01,2027-05-01,2\n").stdout
  expect printed.contains("\nA          C         collage  NOT CLEARED\n")

  result = run_placements("{first}A,C,collage,DE,print,2027-06-30,2027-07-01,1\n")
  expect result.exit_code == 1 and result.stdout.contains(" 0  outside each license's terms\n")
}

test "any agency gets its report, and exits with 1 exactly if that says NOT CLEARED" (seed: u64)
    with scenarios {
  var rng = random.new(seed)
  files = files_of(random_agency(edit rng))
  stdout = agency_report(files.cleared())
  exit_code = if stdout.contains("NOT CLEARED") { 1 } else { 0 }
  expect files.run() == CommandResult { exit_code, stdout }
}

test "a bad file is named, and there's no report" with scenarios {
  example().on_machine(() => {
    expect run_command("x placements.csv layouts.csv")
      == CommandResult { exit_code: 2, stderr: "clearance: x: no such file or folder\n" }
    expect run_command("placements.csv licenses.csv layouts.csv") == CommandResult {
      exit_code: 2,
      stderr: "clearance: placements.csv: there's no column named \"license\"\n",
    }
  })

  expect run_placements("P,C,typo,DE,web,2027-05-01,2027-05-31,9\n") == CommandResult {
    exit_code: 2,
    stderr: "clearance: placements.csv:2: there's no layout named \"typo\"\n",
  }
}

test "a name can't add a line to the report" with scenarios {
  result = run_placements("\"P\nforged\",C,collage,FR,web,2027-05-01,2027-05-01,9")
  expect result.exit_code == 0 and not result.stdout.contains("\nforged")
}

test "a report that can't be written exits with 3" with scenarios {
  example().on_machine(() => {
    process = start_command(example().arguments())
    process.close_output()
    expect process.wait_for_exit(1m) == 3
  })
}

type Damage = delete | truncate | overwrite(Ascii)
type FileNumber = Int where 0 <= it < 3

test "a damaged file gives a report or a complaint, and never a crash" (
  which: FileNumber,
  position: u16,
  damage: Damage,
) {
  var files = [copy example_licenses, copy example_layouts, copy example_placements]
  edit file = files[which]
  at = Int(position) % file.size
  match damage {
    :delete => _ = file.remove(at)
    :truncate => file.truncate(at)
    :overwrite(byte) => file[at] = byte
  }

  texts = files.map(bytes => bytes.utf8_lossy())
  damaged = Files { licenses: texts[0], layouts: texts[1], placements: texts[2] }
  printed = agency_report(damaged.cleared()) catch problem {
    expect not problem.message.is_empty()
    return
  }

  expect printed.starts_with("Cleared: ")
}
