import ./helpers { id, with_checksum }

fn sample() -> Record {
  var record = Record.new("om")
  record.add(Entry {
    path: "01-ውሃ/answers.md",
    id: id("om/answers.2"),
    digest: "aa",
    sources: [
      Link { id: id("am/answers.1"), digest: none },
      Link { id: id("am/text.1"), digest: "bb" },
    ],
  })

  record.add(Entry { path: "01-ውሃ/drop", id: id("art/drop.1"), digest: "cc", sources: [] })
  record
}

const sample_body = """
  edition: om

  file: 01-ውሃ/answers.md
  revision: om/answers.2 aa
  revision: am/answers.1
  revision: am/text.1 bb

  file: 01-ውሃ/drop
  revision: art/drop.1 cc


  """

test "a record is written in README.md's form, and reads back" {
  expect sample().encode() == with_checksum(sample_body)
  expect parse(sample().encode()) == sample()
}

test "a record is damaged if it's cut short, or any byte is changed, lost or added" {
  whole = sample().encode().into_bytes()
  for at in 0..whole.size {
    expect parse(whole[..at]) is none
    expect parse(concat([whole[..at], [whole[at] ^ 1], whole[at + 1..]])) is none
    expect parse(concat([whole[..at], whole[at + 1..]])) is none
    expect parse(concat([whole[..at + 1], "\n", whole[at + 1..]])) is none
  }
}

test "a right checksum doesn't save a record that staging couldn't have written" {
  (right, wrong) = each(
    ("edition:", "language:"),
    ("art/drop.1 cc", "art/drop.1"),
    ("art/drop.1 cc", "art/leaf.1 cc"),
    ("revision: art/drop.1 cc\n", ""),
    ("am/text.1", "am/text"),
    ("01-ውሃ/drop", "../drop"),
    ("01-ውሃ/drop\nrevision: art/drop.1", "01-ውሃ/answers.odt\nrevision: om/answers.1"),
  )

  expect parse(with_checksum(sample_body.replace(right, wrong))) is none
}
