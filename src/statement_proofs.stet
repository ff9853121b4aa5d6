// Says what a statement's figures and verdicts should be, note by note, for its claims. Each `bag`
// is a count's position in the list of bags.

part of statement

pub spec fn stands(bag: Int, bags: Bags) -> Bool {
  0 <= bag < bags.all.size and bags.all[bag].replaced_by is none
}

pub spec fn any_slip(bags: Bags) -> Bool { bags.all.any(bag => bag.slip.size > 0) }

spec fn credits_of(bag: Int, bags: Bags) -> [Credit] {
  bags.credits.filter(credit => credit.bag == bag)
}

spec fn total_of(bag: Int, country: Country, bags: Bags, channels: Channels) -> Int {
  claim result >= 0

  credits_of(bag, bags).sum(credit => worth(credit.channel, country, channels))
}

// These two are about the same bag's earlier counts, and are 0 if it has none.

spec fn total_before(bag: Int, country: Country, bags: Bags, channels: Channels) -> Int {
  earlier = bags.all.get(bag)?.replaces else return 0
  total_of(earlier, country, bags, channels)
}

spec fn highest_before(bag: Int, country: Country, bags: Bags, channels: Channels) -> Int {
  decreases bag
  claim result >= 0

  earlier = bags.all.get(bag)?.replaces else return 0
  max(total_of(earlier, country, bags, channels), highest_before(earlier, country, bags, channels))
}

spec fn is_history_of(history: History, bag: Int, bags: Bags, channels: Channels) -> Bool {
  every country: Country {
    cents_in(history.highest, country) == highest_before(bag, country, bags, channels)
      and cents_in(history.last, country) == total_before(bag, country, bags, channels)
  }
}

spec fn shortfall(bag: Int, country: Country, bags: Bags, channels: Channels) -> Int {
  total = total_of(bag, country, bags, channels)
  if total == total_before(bag, country, bags, channels) { return 0 }
  max(highest_before(bag, country, bags, channels) - total, 0)
}

// Whether the count has a warning, a note with no price or a shortfall.
pub spec fn is_in_doubt(bag: Int, bags: Bags, channels: Channels) -> Bool {
  0 <= bag < bags.all.size
    and (bags.all[bag].has_warning()
      or credits_of(bag, bags).any(credit => channels.value(credit.channel) is :unpriced(_))
      or any country: Country { shortfall(bag, country, bags, channels) > 0 })
}

// Whether the count has a slip, and doesn't match it.
spec fn is_off(bag: Int, bags: Bags, channels: Channels) -> Bool {
  0 <= bag < bags.all.size and bags.all[bag].slip.size > 0 and any country: Country {
    total_of(bag, country, bags, channels) != (bags.all[bag].slip.get(country) else 0)
  }
}

pub spec fn is_check_due(bags: Bags, channels: Channels) -> Bool {
  any bag in 0..bags.all.size {
    stands(bag, bags) and (is_in_doubt(bag, bags, channels) or is_off(bag, bags, channels))
  }
}

spec fn Section.has_notes_of(self, bag: Int, bags: Bags, channels: Channels) -> Bool {
  @deposit.is_sum_of(credits_of(bag, bags), channels)
}

spec fn Section.has_figures_of(self, bag: Int, bags: Bags, channels: Channels) -> Bool {
  0 <= bag < bags.all.size and every country: Country {
    cents_in(@shortfalls, country) == shortfall(bag, country, bags, channels)
      and (not any_slip(bags)
        or row(@balances, country).is_true_of(country, @deposit.total(country), bags.all[bag].slip))
  }
}

// Whether the section has exactly this count's notes, figures and verdicts.
pub spec fn Section.is_true_of(self, bag: Int, bags: Bags, channels: Channels) -> Bool {
  @has_notes_of(bag, bags, channels)
    and @has_figures_of(bag, bags, channels)
    and @is_in_doubt == is_in_doubt(bag, bags, channels)
    and @needs_check == (@is_in_doubt or is_off(bag, bags, channels))
}

// Adds up a figure over the counts that stand.
pub spec fn sum_standing(sections: [Section], bags: Bags, figure: fn(Section) -> Int) -> Int {
  section = sections.last() else return 0
  last = sections.size - 1
  sum_standing(sections[..last], bags, figure)
    + if stands(last, bags) { figure(section) } else { 0 }
}

pub spec fn is_sum_of_rows(
  sums: balance.Balance,
  country: Country,
  sections: [Section],
  bags: Bags,
) -> Bool {
  sums.declared == sum_standing(sections, bags, section => row(section.balances, country).declared)
    and sums.over == sum_standing(sections, bags, section => row(section.balances, country).over)
    and sums.short == sum_standing(sections, bags, section => row(section.balances, country).short)
    and sums.undeclared
      == sum_standing(sections, bags, section => row(section.balances, country).undeclared)
}

// Each credit is in exactly one count, so those that stand add up to the whole log.
proof fn sum_by_bag(
  sections: [Section],
  bags: Bags,
  value: fn(Credit) -> Int,
  total: fn(Section) -> Int,
) {
  require every bag, section in sections { total(section) == credits_of(bag, bags).sum(value) }
  claim sum_standing(sections, bags, total)
    == bags.credits.sum(credit => if credit.bag < sections.size and stands(credit.bag, bags) {
      value(credit)
    } else {
      0
    })

  if sections.size > 0 {
    sum_by_bag(sections[..sections.size - 1], bags, value, total)
  }
}
