// Asks a counter what its channels are worth, on a noisy line, and loses or delays its answers. The
// counter shares no code with the program.

import ./helpers/ledgers { ledger_of_log }
import ./helpers/wire { Header, answer, damaged, echo, refusal, request }

table Question | header: Header  | asked: [u8] | answer: [u8] {
  five         | :bill_id        | [1]         | "US0005A"
  ten          | :bill_id        | [2]         | "US0010A"
  unused       | :bill_id        | [3]         | "......."
  yen          | :bill_id        | [4]         | "JP0010A"
  serial       | :serial_number  | []          | [232, 3, 0]
  revision     | :comms_revision | []          | [1, 4, 4]
  us_scale     | :scale          | "US"        | [100, 0, 2]
  jp_scale     | :scale          | "JP"        | [100, 0, 0]
  poll         | :poll           | []          | [0, 0, 0, 0, 0, 0, 0, 0, 0, 0, 0]
  simple_poll  | :simple_poll    | []          | []
}

// What each channel's notes are really worth.
const true_cents: [(u8, Int)] = [(1, 500), (2, 1000), (4, 100_000)]

type Outcome = answered | damaged | refused | lost

// What the host may hear straight after a request.
type Noise = stray_byte | half_a_byte | damaged_echo | byte_too_few | byte_too_many

data Attempt {
  question: Question,
  outcome: Outcome,
  noise: Noise? = none,
  is_late: Bool = false,    // The answer arrives after the host's next good request.
  is_resent: Bool = false,  // The request was damaged at first, and the counter ignored it.
}

fn answer_line(attempt: Attempt) -> Text {
  match attempt.outcome {
    :answered => answer(attempt.question.answer)
    :damaged => damaged(answer(attempt.question.answer), 0)
    :refused => refusal()
    :lost => ""
  }
}

fn noise_line(noise: Noise, question: Question) -> Text {
  match noise {
    :stray_byte => "< FF"
    :half_a_byte => "< F"
    :damaged_echo => damaged(echo(question.header, question.asked), 0)
    :byte_too_few => "<" + " FF".repeat(question.answer.size + 4)
    :byte_too_many => "<" + " FF".repeat(question.answer.size + 6)
  }
}

// The price that the program finds for each channel of `true_cents`.
fn cents_after(attempts: [Attempt]) -> List<Int?> {
  var log = List<Text>(), owed = ""
  for attempt in attempts {
    sent = request(attempt.question.header, attempt.question.asked)
    if attempt.is_resent { log.push(damaged(sent, 0)) }
    log.push(sent)
    if attempt.noise is some(noise) { log.push(noise_line(noise, attempt.question)) }
    log.push(replace(edit owed, ""))
    if attempt.is_late { owed = answer_line(attempt) } else { log.push(answer_line(attempt)) }
  }

  ledger = ledger_of_log(log)
  true_cents.map(((channel, _)) => {
    if ledger.channels.value(channel) is :priced(price) { price.cents } else { none }
  })
}

fn answered(question: Question) -> Attempt { Attempt { question, outcome: :answered } }

fn late(question: Question) -> Attempt { Attempt { ..answered(question), is_late: true } }

test "no noise, and no late or lost answer, gives a note the wrong price, or spoils a good answer" (
  attempts: List<Attempt>,
) {
  for i, found in cents_after(attempts) { expect found is none or found == true_cents[i].1 }

  // A wrong answer that was kept would conflict with these. A late one may use up the first poll.
  fresh_start =
    [answered(:poll), answered(:poll)][..] + Question.all.map(question => answered(question))
  expect cents_after(attempts + fresh_start) == true_cents.map(((_, cents)) => some(cents))
}

test "noise after any request never lets a run of late answers pass for the next ones" {
  noise = each(Noise.all)
  for first in Question.all {
    for second in Question.all {
      run = [second, :ten, :jp_scale, :us_scale, :poll].map(question => late(question))
      attempts = [answered(:us_scale), answered(:yen), Attempt { ..late(first), noise }][..] + run
      for i, found in cents_after(attempts) { expect found is none or found == true_cents[i].1 }
    }
  }
}

test "a host that repeats a request which failed learns every price" {
  failed = each(Question.all)
  var attempts = List<Attempt>()
  for question in Question.all {
    if question == failed {
      noise = each(none, some(Noise.stray_byte))
      attempts.push(Attempt { question, outcome: each(Outcome.all), noise })
    }

    attempts.push(answered(question))
  }

  expect cents_after(attempts) == true_cents.map(((_, cents)) => some(cents))
}

test "a damaged or refused answer leaves the other prices known" {
  outcome = each(Outcome.damaged, :refused)
  attempts = Question.all.map(question => {
    if question is :five { Attempt { question, outcome } } else { answered(question) }
  })

  expect cents_after(attempts) == [none, 1000, 100_000]
}

test "an unanswered request costs only the prices whose answers could be its own" {
  (lost, expected) = each(
    (Question.serial, [some(500), 1000, none]),
    (:revision, [some(500), 1000, none]),
    (:simple_poll, [some(500), 1000, 100_000]),
  )
  unanswered = Attempt { question: lost, outcome: :lost }
  ids = [answered(:five), answered(:ten), answered(:yen)]
  attempts = [unanswered][..] + ids + [answered(:us_scale), unanswered, answered(:jp_scale)]
  expect cents_after(attempts) == expected
}

test "an answer that can't be late ends the doubt about an earlier id" {
  lost = Attempt { question: :five, outcome: :lost }
  between = answered(each(Question.poll, :jp_scale, :serial, :revision))
  expect cents_after([answered(:us_scale), lost, between, answered(:ten)]) == [none, 1000, none]
}
