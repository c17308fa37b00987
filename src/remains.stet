// What a run has left behind so far, which it has to own up to if it fails.

// How many of the run's pages are in the output folder.
pub type PagesLeft = absent | partial | whole | unknown

// The run's sitting in the history, by its number.
pub type Entry = absent | possible(Int) | recorded(Int)

pub data Remains { pages: PagesLeft = :absent, entry: Entry = :absent }

// Returns a line about the pages and one about the sitting, for whichever there is.
pub fn Remains.lines(self, folder: Str) -> List<Text> {
  // It's only silent if there's nothing to tell.
  claim result.size
    == (if @pages is :absent { 0 } else { 1 }) + (if @entry is :absent { 0 } else { 1 })

  var lines = List<Text>()
  match @pages {
    :absent => {}
    :partial => lines.push("some pages are left in {folder}. Print nothing from it")
    :whole => lines.push("the pages are all written to {folder}")
    :unknown => lines.push(
      "there may be pages in {folder}. If so, they're all written unless UNFINISHED.txt is there"
    )
  }

  match @entry {
    :absent => {}
    :possible(number) =>
      lines.push("sitting {number} may be recorded, and if so --reprint {number} can write it")
    :recorded(number) if @pages is :whole => lines.push("sitting {number} is recorded")
    :recorded(number) =>
      lines.push("sitting {number} is recorded, and --reprint {number} can write it")
  }

  lines
}
