// Gives each request any number of answers, and compares the outcome with that of a tidied log, in
// which a request has its one answer or none. The tidying shares no code with the program.

import ./channels { Value }
import ./counts { Credit, Finding }
import ./helpers/ledgers { ledger_of_log }
import ./helpers/wire { answer, busy, damaged, echo, refusal, request, status_reply }

type Asked = poll | reset | first_id | second_id | scale | build_code | damaged_poll

fn line_of_request(asked: Asked) -> Text {
  match asked {
    :poll => request(:poll)
    :reset => request(:reset)
    :first_id => request(:bill_id, [1])
    :second_id => request(:bill_id, [2])
    :scale => request(:scale, "US")
    :build_code => request(:build_code)
    :damaged_poll => damaged(request(:poll), 0)
  }
}

table Heard      | is_answer: Bool {
  one_note       | true
  two_notes      | true
  acknowledgment | true
  five           | true
  ten            | true
  scale          | true
  build_code     | true
  refusal        | true
  busy           | true
  stray_byte     | false
  damaged_id     | false
  echo           | false
  other_device   | false
  bag            | false
  comment        | false
}

fn line_of(heard: Heard) -> Text {
  match heard {
    :one_note => status_reply(1, [(1, 0)])
    :two_notes => status_reply(2, [(2, 0), (1, 0)])
    :acknowledgment => answer()
    :five => answer("US0005A")
    :ten => answer("US0010A")
    :scale => answer([100, 0, 2])
    :build_code => answer("AB\0")
    :refusal => refusal()
    :busy => busy()
    :stray_byte => "< FF"
    :damaged_id => damaged(answer("US0005A"), 0)
    :echo => echo(:poll)
    :other_device => answer(from: 2)
    :bag => "bag a"
    :comment => "#"
  }
}

// A frame of the host's, and the lines up to its next.
data Turn { asked: Asked, heard: List<Heard> }

table gives_price(asked: Asked, heard: Heard) -> Bool {
  :first_id or :second_id | :five or :ten         => true
  :scale                  | :scale or :build_code => true
  _                       | _                     => false
}

// Takes out every answer if they differ, even a damaged one, and otherwise the repeats. A skipped
// frame leaves its bag waiting for a reply, so a stray byte takes the place of each that's skipped.
fn tidied(turn: Turn) -> Turn {
  differ = Set.of(turn.heard.filter(heard => heard.is_answer)).size > 1
  var kept = List<Heard>()
  for at, heard in turn.heard {
    is_spare = heard.is_answer and turn.heard[..at].any(earlier => earlier.is_answer)
    if is_spare or (differ and (heard is :damaged_id or gives_price(turn.asked, heard))) {
      kept.push(:stray_byte)
    } else {
      kept.push(if differ and heard.is_answer { :comment } else { heard })
    }
  }

  Turn { ..turn, heard: kept }
}

data Outcome { credits: List<Credit>, values: List<Value>, warnings: List<(Int, Int, Finding)> }

fn outcome_of(turns: [Turn]) -> Outcome {
  var log: List<Text> = [request(:poll), status_reply(0, [])]
  for turn in turns {
    log.append([line_of_request(turn.asked)][..] + turn.heard.map(line_of))
  }

  ledger = ledger_of_log(log)

  var warnings = List<(Int, Int, Finding)>()
  for at, count in ledger.counts.all {
    for (stretch, finding) in count.findings {
      if finding.label() is not :remark { warnings.push((at, stretch.last, finding)) }
    }
  }

  values = [ledger.channels.value(1), ledger.channels.value(2)]
  Outcome { credits: ledger.counts.credits, values, warnings }
}

test "answers that differ count as none, and one that's repeated as one" (turns: List<Turn>) {
  expect outcome_of(turns) == outcome_of(turns.map(tidied))
}

test "and so it is for any two answers to any request, whatever comes between them" {
  // An answer is overdue as the turn begins, and the log ends with the turn or goes on.
  before = [Turn { asked: :first_id, heard: [] }]
  after: List<Turn> = each(
    [],
    [
      Turn { asked: :second_id, heard: [:ten] },
      Turn { asked: :scale, heard: [:scale] },
      Turn { asked: :poll, heard: [:two_notes] },
    ],
  )
  (asked, answers) = (each(Asked.all), Heard.all.filter(heard => heard.is_answer))
  for between in Heard.all {
    for first in answers {
      for second in answers {
        turns = before[..] + [Turn { asked, heard: [first, between, second] }] + after
        expect outcome_of(turns) == outcome_of(turns.map(tidied))
      }
    }
  }
}
