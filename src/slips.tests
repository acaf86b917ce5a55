// Puts a slip anywhere in a random agency's files, and runs the real main on them.
import random
import server/scenarios { CommandResult }
import ./agencies { random_agency }
import ./testing/files { Files }

// An id in a random agency's files is its kind's prefix and one digit.
table Kind  | prefix: Str {
  license   | "L"
  picture   | "pic"
  layout    | "lay"
  placement | "P"
  campaign  | "C"
}

// The rows of the licenses, the placements and the layouts, with a bar between the files.
data Draft { text: Text, options: Text = "" }

// One place where an id is written.
data Mention { at: Size, id: Text }

// Each file's rows are in any order, and there are two licenses and two ads at least. Half of the
// drafts choose a campaign.
fn random_draft(edit rng: random.Rng) -> Draft {
  var agency = random_agency(edit rng)
  while agency.licenses.size < 2 or agency.ads.size < 2 { agency = random_agency(edit rng) }

  files = [agency.licenses_file(), agency.placements_file(), agency.layouts_file()].map(file => {
    var rows = copy file.lines()[1..]
    rng.shuffle(edit rows)
    rows.join("\n")
  })

  options = ["", "--campaign C{agency.ads[0].campaign}"][rng.below(2)]
  Draft { text: files.join("|"), options }
}

fn Draft.mentions(self, kind: Kind) -> List<Mention> {
  var mentions = List<Mention>()
  for at in 0..@text.size {
    id = @text[at..].first_bytes(kind.prefix.size + 1)
    if id.strip_prefix(kind.prefix)?.to_u64() is not none { mentions.push(Mention { at, id }) }
  }

  mentions
}

fn Draft.any_mention(self, kind: Kind, edit rng: random.Rng) -> Mention {
  rng.choice(@mentions(kind)) else panic("a draft has an id of each kind")
}

// Changes the id in that one place.
fn Draft.retyped(self, mention: Mention, id: Str) -> Draft {
  Draft { ..self, text: "{@text[..mention.at]}{id}{@text[mention.at + mention.id.size..]}" }
}

// Changes the id wherever it's written.
fn Draft.renamed(self, id: Str, to: Str) -> Draft {
  Draft { text: @text.replace(id, to), options: @options.replace(id, to) }
}

fn Draft.run(self) -> CommandResult {
  [licenses, placements, layouts] = @text.split_text("|") else panic("there are three files")
  Files.of_rows(licenses, placements, layouts, options: @options).run()
}

fn Draft.expect_mistake_naming(self, ids: [Str]) {
  result = @run()
  expect result.exit_code == 2 and result.stdout == ""
  for id in ids { expect result.stderr.contains("\"{id}\"") }
}

test "no report comes from files that give a layout's id as a picture, wherever they do" (seed: u64)
    with scenarios {
  var rng = random.new(seed)
  draft = random_draft(edit rng)
  (picture, layout) = (draft.any_mention(:picture, edit rng), draft.any_mention(:layout, edit rng))
  draft.retyped(picture, layout.id).expect_mistake_naming([layout.id])
}

// Each pair would be one country. The dotless i and the long s have the capitals I and S.
const alike: List<(Text, Text)> = [
  ("page", "Page"),
  ("SUMMER", "sUmmer"),
  ("caf\u{e9}", "cafe\u{301}"),
  ("CAFE\u{301}", "caf\u{e9}"),
  ("Straße", "STRASSE"),
  ("οδός", "ΟΔΌΣ"),
  ("ılık", "ilik"),
  ("ſea", "sea"),
]

// And each of these would be two.
const unlike: List<(Text, Text)> = [("cafe", "café"), ("İzmir", "izmir"), ("a-b", "a_b")]

fn any_pair(pairs: [(Text, Text)], edit rng: random.Rng) -> (Text, Text) {
  (one, other) = pairs[rng.below(pairs.size)]
  if rng.below(2) == 0 { (one, other) } else { (other, one) }
}

test "no report comes from files that spell an id in two ways, wherever they do" (seed: u64)
    with scenarios {
  var rng = random.new(seed)
  for kind in Kind.all {
    draft = random_draft(edit rng)
    var mentions = draft.mentions(kind)
    rng.shuffle(edit mentions)

    // If both mentions are of one id, it gets the other spelling in just one place.
    (one, other) = any_pair(alike, edit rng)
    draft.retyped(mentions[0], one)
      .renamed(mentions[1].id, other)
      .renamed(mentions[0].id, one)
      .expect_mistake_naming([one, other])
  }
}

test "ids that are unlike, or of different kinds, change only the names in the report" (seed: u64)
    with scenarios {
  var rng = random.new(seed)
  draft = random_draft(edit rng)
  kinds = [Kind.all[rng.below(5)], Kind.all[rng.below(5)]]
  (first, second) = (draft.any_mention(kinds[0], edit rng), draft.any_mention(kinds[1], edit rng))
  (one, other) = any_pair(if kinds[0] == kinds[1] { unlike } else { alike }, edit rng)

  (before, after) = (draft.run(), draft.renamed(first.id, one).renamed(second.id, other).run())
  expect after.stderr == "" and after.exit_code == before.exit_code
  expect after.stdout.words().list()
    == before.stdout.replace(first.id, one).replace(second.id, other).words().list()
}
