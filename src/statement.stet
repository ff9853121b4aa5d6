// Works out the figures and verdicts that the report prints.

part statement_proofs

import ./balance { Balances, row }
import ./bags { Bags, Credit }
import ./channels { Channels, Country }
import ./deposit { Deposit, Totals, add_up, cents_in, worth }
import ./recount { History }

pub data Section {
  deposit: Deposit,
  balances: Balances,          // There are none if the log declares nothing.
  shortfalls: Totals = Map(),  // from an earlier count of the same bag
  is_in_doubt: Bool,           // It needs a check for a reason besides being over or short.
  needs_check: Bool,
}

// There's one section for each bag, in the same order.
pub data Statement { bags: List<Section>, whole_log: Section }

fn credits_by_bag(bags: Bags) -> List<List<Credit>> {
  claim result.size == bags.all.size
  claim every bag, credits in result { credits == bags.credits.filter(credit => credit.bag == bag) }

  var by_bag = List.filled(bags.all.size, List<Credit>())
  for credit in bags.credits { by_bag[credit.bag].push(credit) }
  by_bag
}

// `history` is what the bag's earlier counts found.
fn section_of(
  bag: Size,
  credits: [Credit],
  history: History,
  has_slips: Bool,
  bags: Bags,
  channels: Channels,
) -> Section {
  proved require bag < bags.all.size and credits == credits_of(bag, bags)
  proved require is_history_of(history, bag, bags, channels) and has_slips == any_slip(bags)
  claim result.has_notes_of(bag, bags, channels)
  claim result.has_figures_of(bag, bags, channels)
  claim result.is_in_doubt == is_in_doubt(bag, bags, channels)
  claim result.needs_check == (result.is_in_doubt or is_off(bag, bags, channels))

  counted = add_up(credits, channels)
  totals = counted.cents_by_country()
  shortfalls = history.shortfalls(totals)
  balances = if has_slips { balance.of_count(totals, bags.all[bag].slip) } else { Balances() }
  is_in_doubt =
    bags.all[bag].has_warning() or not counted.unpriced.is_empty() or not shortfalls.is_empty()
  needs_check = is_in_doubt or balances.any((_, figures) => figures.is_off())
  Section { deposit: counted, balances, shortfalls, is_in_doubt, needs_check }
}

fn sections_of(bags: Bags, channels: Channels) -> List<Section> {
  claim result.size == bags.all.size
  claim every bag, section in result { section.is_true_of(bag, bags, channels) }

  has_slips = bags.all.any(bag => not bag.slip.is_empty())
  var sections = List<Section>()
  var histories = Map<Size, History>()  // for each recount that's still to come
  for bag, credits in credits_by_bag(bags) {
    invariant sections.size == bag
    invariant every done, section in sections { section.is_true_of(done, bags, channels) }
    invariant every later in bag..bags.all.size {
      histories.has(later) == (bags.all[later].replaces is some(earlier) and earlier < bag)
    }

    invariant every later, history in histories { is_history_of(history, later, bags, channels) }

    var history = histories.swap_remove(bag) else History {}
    section = section_of(bag, credits, history, has_slips, bags, channels)
    if bags.all[bag].replaced_by is some(next) {
      history.add(section.deposit.cents_by_country())
      histories[next] = history
    }

    sections.push(section)
  }

  sections
}

fn sum_of_balances(sections: [Section], bags: Bags) -> Balances {
  proved require sections.size == bags.all.size
  claim every country: Country {
    is_sum_of_rows(row(result, country), country, sections, bags)
  }

  var sums = Balances()
  for bag, section in sections {
    if bags.all[bag].stands() { balance.add(edit sums, section.balances) }
  }

  sums
}

pub fn draw_up(bags: Bags, channels: Channels) -> Statement {
  claim result.bags.size == bags.all.size
  claim every bag, section in result.bags { section.is_true_of(bag, bags, channels) }
  claim result.whole_log.needs_check == is_check_due(bags, channels)
  claim result.whole_log.is_in_doubt
    == any bag in 0..bags.all.size { stands(bag, bags) and is_in_doubt(bag, bags, channels) }

  // However often a bag is counted, only its last count is in the deposit.
  claim result.whole_log.deposit.is_sum_of(
    bags.credits.filter(credit => stands(credit.bag, bags)),
    channels,
  )

  // No money is lost or gained between the counts that stand and the whole log.
  claim every country: Country {
    sum_standing(result.bags, bags, section => section.deposit.total(country))
      == result.whole_log.deposit.total(country)
  }

  // One till's over never cancels another's short.
  claim every country: Country {
    is_sum_of_rows(row(result.whole_log.balances, country), country, result.bags, bags)
  }

  // All of the money is accounted for.
  claim if any_slip(bags) {
    every country: Country {
      sums = row(result.whole_log.balances, country)
      result.whole_log.deposit.total(country)
        == sums.declared + sums.over - sums.short + sums.undeclared
    }
  }

  // A last count that finds less than the one it replaces never passes without a warning.
  claim every bag, section in result.bags {
    every country: Country {
      if stands(bag, bags)
          and bags.all[bag].replaces is some(earlier)
          and section.deposit.total(country) < result.bags[earlier].deposit.total(country) {
        section.is_in_doubt and result.whole_log.is_in_doubt and result.whole_log.needs_check
      }
    }
  }

  sections = sections_of(bags, channels)
  whole_log = Section {
    deposit: add_up(bags.credits.filter(credit => bags.all[credit.bag].stands()), channels),
    balances: sum_of_balances(sections, bags),
    is_in_doubt: any bag, section in sections { bags.all[bag].stands() and section.is_in_doubt },
    needs_check: any bag, section in sections { bags.all[bag].stands() and section.needs_check },
  }

  prove every country: Country {
    sum_standing(sections, bags, section => section.deposit.total(country))
      == whole_log.deposit.total(country)
  } by {
    sum_by_bag(
      sections,
      bags,
      credit => worth(credit.channel, country, channels),
      section => section.deposit.total(country),
    )
  }

  Statement { bags: sections, whole_log }
}
