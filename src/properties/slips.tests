// Puts a slip anywhere in a random agency's files, and runs the real main on them.
import random
import server/scenarios
import ../testing/agencies { random_agency }
import ../testing/agency_files { files_of }
import ../testing/files { Files }

// An id in a random agency's files is its kind's prefix and one digit.
table Kind  | prefix: Str {
  license   | "L"
  picture   | "pic"
  layout    | "lay"
  placement | "P"
  campaign  | "C"
}

// The files that have ids in them.
type File = licenses | placements | layouts

fn Files.text(self, file: File) -> edit Text {
  match file {
    :licenses => @licenses
    :placements => @placements
    :layouts => @layouts
  }
}

// One place where an id is written.
data Mention { file: File, at: Size, id: Text }

// Each file's rows are in any order, and there are two licenses and two ads at least. Half of the
// time, a campaign is chosen.
fn random_files(edit rng: random.Rng) -> Files {
  var agency = random_agency(edit rng)
  while agency.licenses.size < 2 or agency.ads.size < 2 { agency = random_agency(edit rng) }

  var files = files_of(agency)
  for file in File.all {
    var lines = files.text(file).lines().map(line => Text(line))
    rng.shuffle(edit lines[1..])
    files.text(file) = lines.join("\n")
  }

  files.options = ["", "--campaign C{agency.ads[0].campaign}"][rng.below(2)]
  files
}

fn Files.mentions(self, kind: Kind) -> List<Mention> {
  var mentions = List<Mention>()
  for file in File.all {
    text = @text(file)
    for at in 0..text.size {
      id = text[at..].first_bytes(kind.prefix.size + 1)
      if id.strip_prefix(kind.prefix)?.to_u64() is none { continue }
      mentions.push(Mention { file, at, id })
    }
  }

  mentions
}

fn Files.any_mention(self, kind: Kind, edit rng: random.Rng) -> Mention {
  rng.choice(@mentions(kind)) else panic("the files have an id of each kind")
}

// Changes the id in that one place.
fn Files.retyped(take self, mention: Mention, id: Str) -> Files {
  edit text = @text(mention.file)
  text = "{text[..mention.at]}{id}{text[mention.at + mention.id.size..]}"
  self
}

// Changes the id wherever it's written.
fn Files.renamed(take self, id: Str, to: Str) -> Files {
  for file in File.all { @text(file) = @text(file).replace(id, to) }
  @options = @options.replace(id, to)
  self
}

fn Files.expect_mistake_naming(self, ids: [Str]) {
  result = @run()
  expect result.exit_code == 2 and result.stdout == ""
  for id in ids { expect result.stderr.contains("\"{id}\"") }
}

test "no report comes from files that give a layout's id as a picture, wherever they do" (seed: u64)
    with scenarios {
  var rng = random.new(seed)
  files = random_files(edit rng)
  (picture, layout) = (files.any_mention(:picture, edit rng), files.any_mention(:layout, edit rng))
  files.retyped(picture, layout.id).expect_mistake_naming([layout.id])
}

// Each pair would be one country. The dotless i and the long s have the capitals I and S.
const alike: List<(Text, Text)> = [
  ("page", "Page"),
  ("SUMMER", "sUmmer"),
  ("caf\u{e9}", "cafe\u{301}"),
  ("CAFE\u{301}", "caf\u{e9}"),
  ("Straße", "STRASSE"),
  ("οδός", "ΟΔΌΣ"),
  ("ılık", "ilik"),
  ("ſea", "sea"),
]

// And each of these would be two.
const unlike: List<(Text, Text)> = [("cafe", "café"), ("İzmir", "izmir"), ("a-b", "a_b")]

fn any_pair(pairs: [(Text, Text)], edit rng: random.Rng) -> (Text, Text) {
  (one, other) = pairs[rng.below(pairs.size)]
  if rng.below(2) == 0 { (one, other) } else { (other, one) }
}

test "no report comes from files that spell an id in two ways, wherever they do" (seed: u64)
    with scenarios {
  var rng = random.new(seed)
  for kind in Kind.all {
    files = random_files(edit rng)
    var mentions = files.mentions(kind)
    rng.shuffle(edit mentions)

    // If both mentions are of one id, it gets the other spelling in just one place.
    (one, other) = any_pair(alike, edit rng)
    files.retyped(mentions[0], one)
      .renamed(mentions[1].id, other)
      .renamed(mentions[0].id, one)
      .expect_mistake_naming([one, other])
  }
}

test "ids that are unlike, or of different kinds, change only the names in the report" (seed: u64)
    with scenarios {
  var rng = random.new(seed)
  files = random_files(edit rng)
  kinds = [Kind.all[rng.below(5)], Kind.all[rng.below(5)]]
  (first, second) = (files.any_mention(kinds[0], edit rng), files.any_mention(kinds[1], edit rng))
  (one, other) = any_pair(if kinds[0] == kinds[1] { unlike } else { alike }, edit rng)

  (before, after) = (files.run(), files.renamed(first.id, one).renamed(second.id, other).run())
  expect after.stderr == "" and after.exit_code == before.exit_code
  expect after.stdout.words().list()
    == before.stdout.replace(first.id, one).replace(second.id, other).words().list()
}
