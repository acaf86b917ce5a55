// clearance [--groups FILE] [--campaign NAME]... LICENSES PLACEMENTS LAYOUTS
//
// Reads the files and prints the report. No other module touches the outside world.
import cli
import io
import system
import ./campaigns { choose, excerpt }
import ./clearance { clear }
import ./groups { GroupsByKind }
import ./input/groups_file { read_groups }
import ./input/layouts_file { read_layouts }
import ./input/licenses_file { read_licenses }
import ./input/placements_file { read_placements }
import ./input/sheet { InputError }
import ./ledger { Ledger }
import ./plan { plan_for }
import ./report { report }

// Matches advertising placements to picture licenses. Exits with 1 if any isn't cleared.
data Options {
  licenses: cli.File,     // CSV: license, picture, countries, media, from, to, copies
  placements: cli.File,   // CSV: placement, campaign, layout, country, medium, from, to, copies
  layouts: cli.File,      // CSV: layout, pictures, layouts
  groups: cli.File?,      // CSV: group, kind, members
  campaigns: List<Text>,  // report only on this campaign
}

Options is cli.Cli {
  licenses as "LICENSES",
  placements as "PLACEMENTS",
  layouts as "LAYOUTS",
  groups as "--groups FILE",
  campaigns as "--campaign NAME"
}

type BadFile { message: Text }

fn load<T: Owned>(file: cli.File, parse: fn(Str) -> T fails InputError) -> T {
  text = io.read_text(file.path()) catch e { fail BadFile { message: "{e.unquoted()}" } }
  parse(text) catch problem {
    place = if problem.line is some(line) { "{file.text()}:{line}" } else { Text(file.text()) }
    fail BadFile { message: "{place}: {problem.message}" }
  }
}

fn clear_files(options: Options) -> Ledger {
  groups = if options.groups is some(file) { load(file, read_groups) } else { GroupsByKind {} }
  catalog = load(options.licenses, text => read_licenses(text, groups))
  layouts = load(options.layouts, text => read_layouts(text, catalog))
  placements = load(options.placements, text => read_placements(text, layouts, groups))
  clear(catalog, placements)
}

fn main() -> u8 {
  options = cli.read<Options>("clearance") catch e { return cli.report(e) }
  ledger = clear_files(options) catch bad {
    return io.report(2, "clearance: {system.unquoted_line(bad.message)}")
  }

  chosen = choose(options.campaigns, ledger) catch unknown {
    names = unknown.names.map(name => "\"{name}\"").join(" or ")
    return io.report(2, "clearance: no placement has the campaign {system.unquoted_line(names)}")
  }

  shown = excerpt(ledger, plan_for(ledger), chosen)
  io.write_stdout(report(shown)) catch e {
    return io.report(3, "clearance: the report is incomplete: {e}")
  }

  if shown.is_cleared() { 0 } else { 1 }
}
