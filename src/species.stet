// The species that the server knows, and which of them are sensitive. They go by number, since the
// phones have their names.
import csv

pub type Species = Int where 1 <= it <= 65_535

type Status = ordinary | sensitive

// A row of the species file. Other columns, such as names, are ignored.
data Listing { id: Species, status: Status }

Listing is csv.Csv

pub type Catalog { statuses: Map<Species, Status> }

pub data ListedTwice { species: Species }

pub ListedTwice is Shown {
  fn text(self) -> LogLine { "species {@species} is listed twice" }
}

pub data BrokenRow { line: Int }

pub BrokenRow is Shown {
  fn text(self) -> LogLine {
    "line {@line} has a cell with a line break, or an unclosed quote"
  }
}

pub fn Catalog.parse(text: Str) -> Catalog {
  // CSV would read two ditto marks as one cell, and give the first row the second's status.
  if text.lines().find_where(has_broken_cell) is some(at) { fail BrokenRow { line: at + 1 } }
  Catalog.of(csv.decode<Listing>(text, ','))
}

// Whether a quoted cell runs past the end of this line, or has a lone CR.
fn has_broken_cell(line: Str) -> Bool {
  rows = csv.rows(line, ',') catch e { return e.kind is :unclosed_quote }
  rows.any(cells => cells.any(cell => cell.has('\r')))
}

fn Catalog.of(listings: [Listing]) -> Catalog fails ListedTwice {
  // A species may be shown exactly if it's listed as ordinary, and never if it's also sensitive.
  claim if succeeds {
    every species: Species {
      result.may_show(species) == listings.has(Listing { id: species, status: :ordinary })
    }
  }

  claim if succeeds {
    every listing in listings {
      if listing.status is :sensitive { not result.may_show(listing.id) }
    }
  }

  // A sensitive species is known like any other, so it never gets a checklist refused.
  claim if succeeds {
    every species: Species {
      result.has(species) == any listing in listings { listing.id == species }
    }
  }

  var statuses = Map<Species, Status>()
  for listing in listings {
    if statuses.has(listing.id) { fail ListedTwice { species: listing.id } }
    statuses[listing.id] = listing.status
  }

  Catalog { statuses }
}

pub fn Catalog.has(self, species: Species) -> Bool { @statuses.has(species) }

// A species that isn't listed is hidden too, so a line that's lost from the file exposes nothing.
pub fn Catalog.may_show(self, species: Species) -> Bool { @statuses.get(species) == :ordinary }
