// The sittings that have been made, and how they're kept as bytes.
import bytes { Bytes }
import xxh
import ./bundle { Bundle }
import ./puzzle { Recipe }
import ./repeats { is_alike }
import ./request { Count, Request }
import ./sitting { Sitting }

pub data Record {
  paper_count: Count,
  questions_per_paper: Count,
  seed: Int,
  recipes: List<Recipe>,
  // The pages themselves are kept, since a later version may pick or draw questions differently.
  pages: Bundle,
}

fn Record.of(sitting: Sitting, title: Str) -> Record {
  claim result.recipes == sitting.recipes()

  Record {
    paper_count: sitting.request.paper_count,
    questions_per_paper: sitting.request.questions_per_paper,
    seed: sitting.seed,
    recipes: sitting.recipes(),
    pages: Bundle.of(sitting, title),
  }
}

spec fn share_nothing(earlier: Record, later: Record) -> Bool {
  every a in earlier.recipes {
    every b in later.recipes { not is_alike(a, b) }
  }
}

// Sitting 1 comes first.
pub type History { pub readonly records: List<Record> }

History is Bytes { is_saved = true }

pub fn History.new() -> History { History { records: [] } }

pub fn History.sitting(self, number: Int) -> Record? {
  claim result == if 1 <= number <= @records.size { some(@records[number - 1]) } else { none }

  if number < 1 { none } else { @records.get(number - 1) }
}

// Whether the next sitting has to avoid the one at this position.
spec fn is_recent(history: History, recent: Count?, at: Int) -> Bool {
  if recent is some(count) { history.records.size - at <= count } else { true }
}

fn History.recipes_to_avoid(self, recent: Count?) -> List<Recipe> {
  claim every recipe: Recipe {
    result.has(recipe)
      == any at, record in @records { is_recent(self, recent, at) and record.recipes.has(recipe) }
  }

  @records.last_items(recent else @records.size).flat_map(record => copy record.recipes)
}

// Makes the next sitting. It avoids the questions of the `recent` last ones, or else of them all.
pub fn History.add_sitting(edit self, request: Request, seed: Int, title: Str, recent: Count?) {
  // No sitting is lost or changed, and a refusal records nothing.
  claim @records.size == old @records.size + if succeeds { 1 } else { 0 }
  claim @records[..old @records.size] == old @records

  // The new sitting shares no question with one that it was to avoid.
  claim if succeeds {
    every at, record in old @records {
      if is_recent(old self, recent, at) { share_nothing(record, @records[old @records.size]) }
    }
  }

  @records.push(Record.of(Sitting.compose(request, seed, @recipes_to_avoid(recent)), title))
}

pub table Flaw  | message: Str {
  not_a_history | "it isn't a history"
  damaged       | "it's damaged or cut short"
  too_new       | "it was written by a later version"
}

const header = "foldpunch history\n"
const checksum_size = 8

// One checksum ends the whole file, so it's noticed even if it's cut between two sittings.
pub fn History.encode(self) -> List<u8> {
  body = bytes.encode(self)
  concat([header, body, xxh.xxh64(body).be_bytes()])
}

pub fn History.decode(saved: [u8]) -> History {
  rest = saved.strip_prefix(header) else fail Flaw.not_a_history
  body = rest.slice(0, rest.size - checksum_size) else fail Flaw.damaged
  if rest.be64(body.size) != xxh.xxh64(body) { fail Flaw.damaged }
  bytes.try_decode<History>(body) else fail Flaw.too_new
}

pub proof fn history_reads_back(history: History) {
  claim History.decode(history.encode()) returns history
}
