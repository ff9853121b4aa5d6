// Works out the figures and verdicts that the report prints.

part statement_proofs

import ./balance { Balances, row }
import ./channels { Channels, Country }
import ./counts { CountId, Counts, Credit }
import ./deposit { Deposit, Totals, add_up, cents_in, worth }
import ./recount { History }
import ./slip { Slip }

pub data Section {
  deposit: Deposit,
  balances: Balances,
  shortfalls: Totals = Map(),  // from an earlier count of the same bag
  is_in_doubt: Bool,           // It needs a check for a reason besides being over or short.
  needs_check: Bool,
}

// There's one section for each count, in the same order.
pub data Statement { sections: List<Section>, whole_log: Section, has_slips: Bool }

fn credits_by_count(counts: Counts) -> List<List<Credit>> {
  claim result.size == counts.all.size
  claim every count_id, credits in result {
    credits == counts.credits.filter(credit => credit.count_id == count_id)
  }

  var by_count = List.filled(counts.all.size, List<Credit>())
  for credit in counts.credits { by_count[credit.count_id].push(credit) }
  by_count
}

// `history` is what the bag's earlier counts found.
fn section_of(
  count_id: CountId,
  credits: [Credit],
  history: History,
  counts: Counts,
  channels: Channels,
) -> Section {
  proved require count_id < counts.all.size and credits == credits_of(count_id, counts)
  proved require is_history_of(history, count_id, counts, channels)

  claim result.has_notes_of(count_id, counts, channels)
  claim result.has_figures_of(count_id, counts, channels)
  claim result.is_in_doubt == is_in_doubt(count_id, counts, channels)
  claim result.needs_check == (result.is_in_doubt or is_off(count_id, counts, channels))

  counted = add_up(credits, channels)
  totals = counted.cents_by_country()
  shortfalls = history.shortfalls(totals)
  balances = balance.of_count(totals, counts.all[count_id].slip)
  is_in_doubt = counts.all[count_id].has_warning()
    or not counted.unpriced.is_empty()
    or not shortfalls.is_empty()
  needs_check = is_in_doubt or balances.any((_, figures) => figures.is_off())
  Section { deposit: counted, balances, shortfalls, is_in_doubt, needs_check }
}

fn sections_of(counts: Counts, channels: Channels) -> List<Section> {
  claim result.size == counts.all.size
  claim every count_id, section in result { section.is_true_of(count_id, counts, channels) }

  var sections = List<Section>()
  var histories = Map<CountId, History>()  // for each recount that's still to come
  for count_id, credits in credits_by_count(counts) {
    invariant sections.size == count_id
    invariant every done, section in sections { section.is_true_of(done, counts, channels) }
    invariant every later in count_id..counts.all.size {
      histories.has(later) == (counts.all[later].replaces is some(earlier) and earlier < count_id)
    }

    invariant every later, history in histories { is_history_of(history, later, counts, channels) }

    var history = histories.swap_remove(count_id) else History {}
    section = section_of(count_id, credits, history, counts, channels)
    if counts.all[count_id].replaced_by is some(next) {
      history.add(section.deposit.cents_by_country())
      histories[next] = history
    }

    sections.push(section)
  }

  sections
}

fn sum_of_balances(sections: [Section], counts: Counts) -> Balances {
  proved require sections.size == counts.all.size
  claim every country: Country {
    is_sum_of_rows(row(result, country), country, sections, counts)
  }

  var sums = Balances()
  for count_id, section in sections {
    if counts.all[count_id].stands() { balance.add(edit sums, section.balances) }
  }

  sums
}

// Whether any count that stands passes the test.
fn any_standing(sections: [Section], counts: Counts, passes: fn(Section) -> Bool) -> Bool {
  proved require sections.size == counts.all.size
  claim result == any count_id in 0..counts.all.size {
    stands(count_id, counts) and passes(sections[count_id])
  }

  any count_id, section in sections { counts.all[count_id].stands() and passes(section) }
}

fn whole_deposit(counts: Counts, channels: Channels) -> Deposit {
  claim result.is_sum_of(counts.credits.filter(credit => stands(credit.count_id, counts)), channels)

  add_up(counts.credits.filter(credit => counts.all[credit.count_id].stands()), channels)
}

pub fn draw_up(counts: Counts, channels: Channels) -> Statement {
  claim result.sections.size == counts.all.size
  claim every count_id, section in result.sections {
    section.is_true_of(count_id, counts, channels)
  }

  claim result.has_slips == any_slip(counts)
  claim result.whole_log.needs_check == is_check_due(counts, channels)
  claim result.whole_log.is_in_doubt == any count_id in 0..counts.all.size {
    stands(count_id, counts) and is_in_doubt(count_id, counts, channels)
  }

  // However often a bag is counted, only its last count is in the deposit.
  claim result.whole_log.deposit.is_sum_of(
    counts.credits.filter(credit => stands(credit.count_id, counts)),
    channels,
  )

  // No money is lost or gained between the counts that stand and the whole log.
  claim every country: Country {
    sum_standing(result.sections, counts, section => section.deposit.total(country))
      == result.whole_log.deposit.total(country)
  }

  // One till's over never cancels another's short.
  claim every country: Country {
    is_sum_of_rows(row(result.whole_log.balances, country), country, result.sections, counts)
  }

  // All of the money is accounted for.
  claim every country: Country {
    sums = row(result.whole_log.balances, country)
    result.whole_log.deposit.total(country)
      == sums.declared + sums.over - sums.short + sums.undeclared
  }

  // A last count that finds less than the one it replaces never passes without a warning.
  claim every count_id, section in result.sections {
    every country: Country {
      if stands(count_id, counts)
          and counts.all[count_id].replaces is some(earlier)
          and section.deposit.total(country) < result.sections[earlier].deposit.total(country) {
        section.is_in_doubt and result.whole_log.is_in_doubt and result.whole_log.needs_check
      }
    }
  }

  sections = sections_of(counts, channels)
  whole_log = Section {
    deposit: whole_deposit(counts, channels),
    balances: sum_of_balances(sections, counts),
    is_in_doubt: any_standing(sections, counts, section => section.is_in_doubt),
    needs_check: any_standing(sections, counts, section => section.needs_check),
  }

  prove every country: Country {
    sum_standing(sections, counts, section => section.deposit.total(country))
      == whole_log.deposit.total(country)
  } by {
    sum_by_count(
      sections,
      counts,
      credit => worth(credit.channel, country, channels),
      section => section.deposit.total(country),
    )
  }

  prove every country: Country {
    sums = row(whole_log.balances, country)
    whole_log.deposit.total(country) == sums.declared + sums.over - sums.short + sums.undeclared
  } by {
    balances_add_up(sections, counts, country)
  }

  Statement { sections, whole_log, has_slips: counts.all.any(count => not count.slip.is_empty()) }
}
