// The sittings that have been made, and how they're kept as bytes.
import bytes { Bytes }
import xxh
import zstd
import ./pages
import ./puzzle { Recipe }
import ./sitting { Count, Request, Sitting }

// One of a sitting's files, compressed.
pub data Page { name: Text, packed: List<u8> }

pub fn Page.contents(self) -> List<u8> { zstd.decompress(@packed) }

pub data Record {
  paper_count: Count,
  questions_per_paper: Count,
  seed: Int,
  recipes: List<Recipe>,
  // The pages themselves are kept, since a later version may pick or draw questions differently.
  pages: List<Page>,
}

fn Record.of(sitting: Sitting, title: Str) -> Record {
  var kept = List<Page>()
  pages.each_file(sitting, title, (name, contents) => {
    kept.push(Page { name, packed: zstd.compress(contents) })
  })

  Record {
    paper_count: sitting.request.paper_count,
    questions_per_paper: sitting.request.questions_per_paper,
    seed: sitting.seed,
    recipes: sitting.recipes(),
    pages: kept,
  }
}

// Sitting 1 comes first.
pub type History { pub readonly records: List<Record> }

History is Bytes { is_saved = true }

pub fn History.new() -> History { History { records: [] } }

pub fn History.sitting(self, number: Int) -> Record? {
  if number < 1 { none } else { @records.get(number - 1) }
}

// Makes the next sitting. It avoids the questions of the `recent` last ones, or else of them all.
pub fn History.add_sitting(edit self, request: Request, seed: Int, title: Str, recent: Count?) {
  avoided = @records.last_items(recent else @records.size).flat_map(record => copy record.recipes)
  @records.push(Record.of(Sitting.compose(request, seed, avoided), title))
}

pub table Flaw  | message: Str {
  not_a_history | "it isn't a history"
  damaged       | "it's damaged or cut short"
  too_new       | "it was written by a later version"
}

const header = "foldpunch history\n"
const checksum_size = 8

// One checksum ends the whole file, so it's noticed even if it's cut between two sittings.
pub fn History.encode(self) -> List<u8> {
  body = bytes.encode(self)
  concat([header, body, xxh.xxh64(body).be_bytes()])
}

pub fn History.decode(saved: [u8]) -> History {
  rest = saved.strip_prefix(header) else fail Flaw.not_a_history
  body = rest.slice(0, rest.size - checksum_size) else fail Flaw.damaged
  if rest.be64(body.size) != xxh.xxh64(body) { fail Flaw.damaged }
  bytes.try_decode<History>(body) else fail Flaw.too_new
}
