// Reads the table back with the csv library, as a spreadsheet would.

import csv
import ./helpers/ledgers { ledger_of_log }
import ./helpers/wire { request, status_reply }
import ./report

table Piece  | text: Str {
  equals     | "="
  plus       | "+"
  minus      | "-"
  at         | "@"
  apostrophe | "'"
  quote      | `"`
  comma      | ","
  space      | " "
  tab        | "\t"
  line_end   | "\r"
  letter     | "é"
}

fn is_formula(cell: Str) -> Bool { cell.trim().bytes.first() is some('=' | '+' | '-' | '@') }

test "whatever a bag is called, no cell is a formula, and its name is only marked if it has to be" (
  pieces: List<Piece>,
) {
  typed = pieces.map(piece => piece.text).join("") + "1"
  ledger = ledger_of_log(["bag {typed}", "declared US 5", request(:poll), status_reply(0, [])])
  rows = csv.rows(report.write(ledger, :csv).text, ',')
  expect not rows.any(row => row.any(cell => is_formula(cell)))

  name = report.write(ledger).text.trim_prefix("Bag ").cut_text(" (line 1)").0
  expect rows[1][0] == if is_formula(name) { "'{name}" } else { "{name}" }
  expect rows.size == 2 and rows[1][1..] == ["US", "0", "0.00", "5.00", "short 5.00"]
}
