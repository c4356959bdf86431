// The count and the check that follow the last pass.
part of passes

// `is_exact` says whether each label holds just the messages that were found in its folder.
pub data Comparison { rows: List<Row>, is_exact: Bool }

// Sets what a pass found in each folder beside what the new server now says that its label holds.
pub fn Move.compare(self, pass: Pass) -> Comparison {
  claim if succeeds and result.is_exact {
    last NewServer.messages returned listing
      and audit.holds_exactly(pass.owner, pass.shared, pass.copies, listing.filings)
  }

  claim if succeeds {
    result.rows.map(row => row.folder) == pass.tallies.map(tally => tally.folder.title())
  }

  names = @target.labels()
  held = @target.messages().filings
  var sizes = Map<Text, Int>()
  for id, filing in held {
    for label in filing.labels {
      if not pass.shared.has(label) or pass.owner.owns(id) { sizes.increment(label) }
    }
  }

  var distinct = Map<Text, Size>()
  for _, filing in mail.combine(pass.copies) {
    for label in filing.labels { distinct.get_or_insert(label, 0) += 1 }
  }

  rows = pass.tallies.map(tally => Row {
    folder: tally.folder.title(),
    count: tally.label.map(label => FolderCount {
      label: names.get(label),
      copies: tally.copies,
      distinct: tally.copies.map(_ => distinct.get(label) else 0),
      in_label: sizes.get(label) else 0,
    }),
  })

  Comparison { rows, is_exact: audit.is_exact(pass.owner, pass.shared, pass.copies, held) }
}
