import ./counts { Finding }
import ./helpers/ledgers { ledger_of_log }
import ./helpers/wire { answer, damaged, refusal, request, status_reply }

const late = "it may be a late answer to an earlier request"
const unpaired = "it follows no readable request"

// The line of each frame that was skipped, and the reason.
fn skipped_in(log: [Text]) -> List<(Int, Text)> {
  ledger_of_log(log).counts.all
    .flat_map(count => count.findings)
    .filter_map(((stretch, finding)) => {
      if finding is :unusable_frame(reason) { (stretch.last, reason) } else { none }
    })
}

test "an answer that would have been used gets the remark that it may be late" {
  (asked, first) = each(
    (request(:poll), status_reply(0, [])),
    (request(:reset), answer()),
    (request(:bill_id, [1]), answer("US0005A")),
    (request(:scale, "US"), answer([100, 0, 2])),
  )
  expect skipped_in([asked, first, refusal()]) == [(2, late), (3, unpaired)]
  expect skipped_in([asked, first, first, refusal(), first])
    == [(2, late), (3, unpaired), (4, unpaired), (5, unpaired)]
  expect skipped_in([asked, first, first]) == [(3, unpaired)]
}

test "any other first answer keeps its remark, or has none" {
  second = answer("US0005A")
  expect skipped_in([request(:bill_id, [1]), each(refusal(), answer(".......")), second])
    == [(3, unpaired)]
  expect skipped_in([request(:serial_number), answer([1, 2, 3]), second]) == [(3, unpaired)]
  expect skipped_in([request(:poll), answer(), second])
    == [(2, "it isn't a list of five events"), (3, unpaired)]
}

test "an answer after the host's next frame casts no doubt, even if that's damaged" {
  log = [
    request(:bill_id, [1]),
    answer("US0005A"),
    damaged(request(:bill_id, [2]), 0),
    answer("US0010A"),
  ]
  expect skipped_in(log) == [(3, "its checksum is wrong"), (4, unpaired)]
}

test "a poll whose replies differ is part of a silence" {
  (poll, idle) = (request(:poll), status_reply(0, []))
  disputed = List.filled(50, [poll, idle, refusal()][..]).flat_map(turn => copy turn)
  findings = ledger_of_log([poll, idle][..] + disputed + [poll, idle]).counts.all[0].findings
  expect findings.last()?.1 == Finding.silence(50)
}

test "of two lines that can't be used, the first is reported" {
  log = [request(:poll), status_reply(0, []), "recount a", each("bga", "> bag", "< bag", "#")]
  expect ledger_of_log(log) fails LineError { line: 3, .. }
}
