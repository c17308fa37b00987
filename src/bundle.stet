// A sitting's files, kept small. They're cut before each tag, and most tags come up many times.
import ./pages
import ./sitting { Sitting }

// Its text is the bundle's pieces at these positions, with a < between each two.
pub data Page { name: Text, positions: List<u32> }

pub data Bundle { pieces: List<Text>, files: List<Page> }
  where files.all(page => page.positions.all(at => at < pieces.size))

pub fn Bundle.of(sitting: Sitting, title: Str) -> Bundle {
  var known = Map<Text, u32>(), files = List<Page>()
  pages.each_file(sitting, title, (name, contents) => {
    var positions = List<u32>()
    for piece in contents.split('<') {
      next = u32(known.size)
      positions.push(known.get_or_insert(piece, next))
    }

    files.push(Page { name, positions })
  })

  Bundle { pieces: known.keys(), files }
}

// Calls `add` with the name and the contents of each file.
pub fn Bundle.each_file<E>(self, add: fn(Str, Str) fails E) {
  for page in @files {
    add(page.name, page.positions.map(at => @pieces[at][..]).join("<"))
  }
}
