import ./request { Request }

test "a bundle gives back each paper and key as it was, whatever the title" (title: Text) {
  request = Request {
    paper_count: 2,
    questions_per_paper: 2,
    grid: 4,
    fold_count: 1,
    punch_count: 1,
  }

  sitting = Sitting.compose(request, 1)
  var written = List<(Text, Text)>(), unpacked = List<(Text, Text)>()
  pages.each_file(sitting, title, (name, contents) => written.push((name, contents)))
  Bundle.of(sitting, title).each_file((name, contents) => unpacked.push((name, contents)))
  expect written.size == 4 and unpacked == written
}
