// These tests run the real main on a simulated machine.
import random
import server/scenarios { CommandResult, run_command, start_command, write_file }
import ./agencies { random_agency }

const example_licenses: [u8] = embed "../example/licenses.csv"
const example_placements: [u8] = embed "../example/placements.csv"
const example_layouts: [u8] = embed "../example/layouts.csv"
const example_report: [u8] = embed "../example/report.txt"

const arguments = "licenses placements layouts"
const placement_header = "placement,campaign,layout,country,medium,from,to,copies\n"

fn with_example(scene: fn()) {
  files = [
    ("licenses", example_licenses),
    ("placements", example_placements),
    ("layouts", example_layouts),
  ]
  scenarios.run(main, autostart: false, files: files, scene)
}

test "the example gives its report, and exits with 1" with scenarios {
  with_example(() => {
    expect run_command(arguments)
      == CommandResult { exit_code: 1, stdout: example_report.utf8_lossy() }
  })
}

test "it exits with 0 if every placement is cleared" with scenarios {
  with_example(() => {
    write_file("placements", "{placement_header}P,C,collage,fr,web,2027-05-01,2027-05-31,9\n")
    result = run_command(arguments)
    expect result.exit_code == 0 and result.stdout.starts_with("Cleared: 1 of 1 placement\n")
    expect not result.stdout.contains("UNCOVERED")
  })
}

test "the file's order decides, and a last placement that only lacks days exits with 1"
    with scenarios {
  with_example(() => {
    first = "{placement_header}Z,C,collage,DE,print,2027-05-01,2027-05-01,99999\n"
    write_file("placements", "{first}A,C,collage,DE,print,2027-05-01,2027-05-01,2\n")
    expect run_command(arguments).stdout.contains("\nA          C         collage  NOT CLEARED\n")

    write_file("placements", "{first}A,C,collage,DE,print,2027-06-30,2027-07-01,1\n")
    result = run_command(arguments)
    expect result.exit_code == 1 and result.stdout.contains(" 0  outside each license's terms\n")
  })
}

test "a print run isn't spent on copies that an unlimited license covers" with scenarios {
  with_example(() => {
    write_file("layouts", "layout,pictures,layouts\nad,beach,\n")
    write_file(
      "licenses",
      """
        license,picture,countries,media,from,to,copies
        run,beach,DE;AT,print,any,any,1000
        flat,beach,DE,print,any,any,unlimited
        """,
    )
    write_file(
      "placements",
      """
        {placement_header}P1,Alps,ad,AT,print,2027-03-01,2027-03-01,100
        P2,Coast,ad,DE,print,2027-03-01,2027-03-01,5000
        P3,Alps,ad,AT,web,2027-03-01,2027-03-01,500
        """,
    )
    printed = run_command(arguments).stdout
    expect printed.contains("\nrun      beach      1,000   100   900  Alps 100\n")
    expect printed.contains("\nrun      beach    add media web  P3\n")
  })
}

test "any agency gets its report, and exits with 1 exactly if that says NOT CLEARED" (seed: u64)
    with scenarios {
  var rng = random.new(seed)
  agency = random_agency(edit rng)
  stdout = report(agency.cleared())
  with_example(() => {
    write_file("licenses", agency.licenses_file())
    write_file("placements", agency.placements_file())
    write_file("layouts", agency.layouts_file())
    exit_code = if stdout.contains("NOT CLEARED") { 1 } else { 0 }
    expect run_command(arguments) == CommandResult { exit_code, stdout }
  })
}

test "a bad file is named, and there's no report" with scenarios {
  with_example(() => {
    expect run_command("x placements layouts")
      == CommandResult { exit_code: 2, stderr: "clearance: x: no such file or folder\n" }
    expect run_command("placements licenses layouts") == CommandResult {
      exit_code: 2,
      stderr: "clearance: placements: there's no column named \"license\"\n",
    }

    write_file("placements", "{placement_header}P,C,typo,DE,web,2027-05-01,2027-05-31,9\n")
    expect run_command(arguments) == CommandResult {
      exit_code: 2,
      stderr: "clearance: placements:2: there's no layout named \"typo\"\n",
    }
  })
}

test "a name can't add a line to the report" with scenarios {
  with_example(() => {
    write_file(
      "placements",
      "{placement_header}\"P\nforged\",C,collage,FR,web,2027-05-01,2027-05-01,9",
    )
    result = run_command(arguments)
    expect result.exit_code == 0 and not result.stdout.contains("\nforged")
  })
}

test "a report that can't be written exits with 3" with scenarios {
  with_example(() => {
    process = start_command(arguments)
    process.close_output()
    expect process.wait_for_exit(1m) == 3
  })
}

type Damage = delete | truncate | overwrite(Ascii)
type FileNumber = Int where 0 <= it < 3

test "a damaged file gives a report or a complaint, and never a crash" (
  which: FileNumber,
  position: u16,
  damage: Damage,
) {
  var files = [copy example_licenses, copy example_layouts, copy example_placements]
  edit file = files[which]
  at = Int(position) % file.size
  match damage {
    :delete => _ = file.remove(at)
    :truncate => file.truncate(at)
    :overwrite(byte) => file[at] = byte
  }

  texts = files.map(bytes => bytes.utf8_lossy())
  printed = {
    catalog = read_licenses(texts[0])
    report(clear(catalog, read_placements(texts[2], read_layouts(texts[1], catalog))))
  } catch problem {
    expect not problem.message.is_empty()
    return
  }

  expect printed.starts_with("Cleared: ")
}
