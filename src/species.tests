test "only a species that's listed as ordinary may be shown" {
  catalog =
    Catalog.parse("id,name,status\n1,Quetzal,ordinary\n2,\"Macaw, Great Green\",sensitive\n")
  expect catalog.has(1) and catalog.may_show(1)
  expect catalog.has(2) and not catalog.may_show(2)
  expect not catalog.has(3) and not catalog.may_show(3)
}

test "a file that leaves a species' status in doubt is refused" {
  expect Catalog.parse("id,status\n2,sensitive\n2,ordinary\n") fails ListedTwice { species: 2 }
  expect Catalog.parse(each("id,status\n2,sensitve\n", "id,status\n2,\n", "id\n2\n", "")) fails _
}

// ## Generated files

// What a column that the server ignores might hold. `is_whole` is whether it ends on its own line.
table Cell      | written: Str           | is_whole: Bool {
  plain         | "Parrots"              | true
  empty         | ""                     | true
  quoted_comma  | `"Macaw, Great Green"` | true
  quoted_quotes | `"The ""snowcap"""`    | true
  ditto         | `"`                    | false
  half_quoted   | `"Macaw`               | false
  with_lf       | "\"Great\nGreen\""     | false
  with_cr       | "\"Great\rGreen\""     | false
  with_crlf     | "\"Great\r\nGreen\""   | false
}

type Column = Int where 0 <= it <= 2

data Row { status: Status, other: Cell }

// Row i is for species i + 1. Besides the id and the status, there's one more column, at
// `other_at`.
data Sheet { heading: Cell, rows: List<Row>, other_at: Column, has_crlf: Bool } where rows.size <= 5

fn Sheet.line(self, id: Str, status: Str, other: Cell) -> Text {
  var cells: List<Text> = [id, status]
  cells.insert(@other_at, other.written)
  cells.join(",") + if @has_crlf { "\r\n" } else { "\n" }
}

fn Sheet.file(self) -> Text {
  var file = @line("id", "status", @heading)
  for i, row in @rows { file.add(@line("{i + 1}", row.status.name, row.other)) }
  file
}

test "each species has the status on its own line, or the first row that isn't one line is named" (
  drawn: Sheet,
) {
  sheet = each(drawn, Sheet { ..drawn, heading: :plain })
  cells = [sheet.heading] + sheet.rows.map(row => row.other)
  broken = cells.find_where(cell => not cell.is_whole)
  catalog = Catalog.parse(sheet.file()) catch e {
    expect broken is some(i) and "{e}".contains("line {i + 1} ")
    return
  }

  expect broken is none
  for i, row in sheet.rows {
    species = Species(i + 1)
    expect catalog.has(species) and catalog.may_show(species) == (row.status == :ordinary)
  }
}
