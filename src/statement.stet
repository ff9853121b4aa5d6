// Works out the figures and verdicts that the report prints.

import ./balance { Balances }
import ./bags { Bags, Credit }
import ./channels { Channels, Country }
import ./deposit { Deposit, Totals, add_up, worth }
import ./recount { History }

pub data Section {
  deposit: Deposit,
  balances: Balances,          // There are none if the log declares nothing.
  shortfalls: Totals = Map(),  // from an earlier count of the same bag
  is_in_doubt: Bool,           // It needs a check for a reason besides being over or short.
  needs_check: Bool,
}

// There's one section for each bag, in the same order.
pub data Statement { bags: List<Section>, whole_log: Section }

// Each credit is in exactly one bag, so the bags add up to the whole log.
proof fn sum_by_bag(
  credits: [Credit],
  sections: [Section],
  value: fn(Credit) -> Int,
  total: fn(Section) -> Int,
) {
  require every bag, section in sections {
    total(section) == credits.filter(credit => credit.bag == bag).sum(value)
  }

  claim sections.sum(total)
    == credits.sum(credit => if credit.bag < sections.size { value(credit) } else { 0 })

  if sections.size > 0 {
    last = sections.size - 1
    sum_by_bag(credits, sections[..last], value, total)
  }
}

fn credits_by_bag(bags: Bags) -> List<List<Credit>> {
  claim result.size == bags.all.size
  claim every bag, credits in result { credits == bags.credits.filter(credit => credit.bag == bag) }

  var by_bag = List.filled(bags.all.size, List<Credit>())
  for credit in bags.credits { by_bag[credit.bag].push(credit) }
  by_bag
}

// Whether the section has exactly this bag's notes, and asks for a check exactly when the bag has a
// warning or a note with no price.
pub spec fn Section.is_true_of(self, bag: Size, bags: Bags, channels: Channels) -> Bool {
  credits = bags.credits.filter(credit => credit.bag == bag)
  bag < bags.all.size
    and @deposit.is_sum_of(credits, channels)
    and @needs_check
      == (bags.all[bag].has_warning()
        or credits.any(credit => channels.value(credit.channel) is :unpriced(_)))
}

pub spec fn is_check_due(bags: Bags, channels: Channels) -> Bool {
  bags.all.any(bag => bag.has_warning())
    or bags.credits.any(credit => channels.value(credit.channel) is :unpriced(_))
}

pub fn draw_up(bags: Bags, channels: Channels) -> Statement {
  claim result.bags.size == bags.all.size
  claim every bag, section in result.bags { section.is_true_of(bag, bags, channels) }
  claim result.whole_log.deposit.is_sum_of(bags.credits, channels)
  claim result.whole_log.needs_check == is_check_due(bags, channels)

  // No money is lost or gained between the bags and the whole log.
  claim every country: Country {
    result.bags.sum(section => section.deposit.total(country))
      == result.whole_log.deposit.total(country)
  }

  has_slips = bags.all.any(bag => not bag.slip.is_empty())
  var sections = List<Section>()
  var histories = Map<Size, History>()  // for each recount that's still to come
  for bag, credits in credits_by_bag(bags) {
    invariant sections.size == bag
    invariant every done, section in sections { section.is_true_of(done, bags, channels) }

    counted = add_up(credits, channels)
    totals = counted.cents_by_country()
    var history = histories.swap_remove(bag) else History {}
    shortfalls = history.shortfalls(totals)
    if bags.all[bag].replaced_by is some(next) {
      history.add(totals)
      histories[next] = history
    }

    balances = if has_slips { balance.of_count(totals, bags.all[bag].slip) } else { Balances() }
    is_in_doubt =
      bags.all[bag].has_warning() or not counted.unpriced.is_empty() or not shortfalls.is_empty()
    needs_check = is_in_doubt or balances.any((_, figures) => figures.is_off())
    sections.push(Section { deposit: counted, balances, shortfalls, is_in_doubt, needs_check })
  }

  prove every country: Country {
    sections.sum(section => section.deposit.total(country))
      == bags.credits.sum(credit => worth(credit.channel, country, channels))
  } by {
    sum_by_bag(
      bags.credits,
      sections,
      credit => worth(credit.channel, country, channels),
      section => section.deposit.total(country),
    )
  }

  // A note with no price marks its own bag, and so the whole log.
  prove every credit in bags.credits {
    if channels.value(credit.channel) is :unpriced(_) { sections[credit.bag].needs_check }
  } by {
    prove bags.credits.filter(each => each.bag == credit.bag).has(credit)
  }

  deposited = add_up(bags.credits.filter(credit => bags.all[credit.bag].stands()), channels)
  var whole_log = Section {
    deposit: deposited,
    balances: Map(),
    is_in_doubt: false,
    needs_check: false,
  }

  for bag, section in sections {
    if not bags.all[bag].stands() { continue }
    balance.add(edit whole_log.balances, section.balances)
    if section.is_in_doubt { whole_log.is_in_doubt = true }
    if section.needs_check { whole_log.needs_check = true }
  }

  Statement { bags: sections, whole_log }
}
