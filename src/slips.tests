// Puts a slip anywhere in a random agency's files, and runs the real main on them.
import random
import server/scenarios { CommandResult }
import ./agencies { random_agency }
import ./worked { Files }

// An id in a random agency's files is its kind's prefix and one digit.
table Kind  | prefix: Str {
  license   | "L"
  picture   | "pic"
  layout    | "lay"
  placement | "P"
  campaign  | "C"
}

// The rows of the licenses, the placements and the layouts, with a bar between the files.
data Draft { text: Text }

// One place where an id is written.
data Mention { at: Size, id: Text }

// Each file's rows are in any order, and there's a license and an ad at least.
fn random_draft(edit rng: random.Rng) -> Draft {
  var agency = random_agency(edit rng)
  while agency.licenses.is_empty() or agency.ads.is_empty() { agency = random_agency(edit rng) }

  files = [agency.licenses_file(), agency.placements_file(), agency.layouts_file()].map(file => {
    var rows = copy file.lines()[1..]
    rng.shuffle(edit rows)
    rows.join("\n")
  })

  Draft { text: files.join("|") }
}

fn Draft.mentions(self, kind: Kind) -> List<Mention> {
  var mentions = List<Mention>()
  for at in 0..@text.size {
    id = @text[at..].first_bytes(kind.prefix.size + 1)
    if id.strip_prefix(kind.prefix)?.to_u64() is not none { mentions.push(Mention { at, id }) }
  }

  mentions
}

fn Draft.any_mention(self, kind: Kind, edit rng: random.Rng) -> Mention {
  rng.choice(@mentions(kind)) else panic("a draft has an id of each kind")
}

// Changes the id in that one place.
fn Draft.retyped(self, mention: Mention, id: Str) -> Draft {
  Draft { text: "{@text[..mention.at]}{id}{@text[mention.at + mention.id.size..]}" }
}

fn Draft.run(self, options: Str = "") -> CommandResult {
  [licenses, placements, layouts] = @text.split_text("|") else panic("there are three files")
  Files { licenses, placements, layouts, options }.run()
}

fn Draft.expect_mistake_naming(self, ids: [Str], edit rng: random.Rng) {
  options = ["", "--campaign {@any_mention(:campaign, edit rng).id}"]
  result = @run(options[rng.below(2)])
  expect result.exit_code == 2 and result.stdout == ""
  for id in ids { expect result.stderr.contains("\"{id}\"") }
}

test "no report comes from files that give a layout's id as a picture, wherever they do" (seed: u64)
    with scenarios {
  var rng = random.new(seed)
  draft = random_draft(edit rng)
  (picture, layout) = (draft.any_mention(:picture, edit rng), draft.any_mention(:layout, edit rng))
  draft.retyped(picture, layout.id).expect_mistake_naming([layout.id], edit rng)
}
