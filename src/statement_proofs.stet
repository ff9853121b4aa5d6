// Says what a statement's figures and verdicts should be, note by note, for its claims.

part of statement

pub spec fn stands(count_id: Int, counts: Counts) -> Bool {
  0 <= count_id < counts.all.size and counts.all[count_id].replaced_by is none
}

pub spec fn any_slip(counts: Counts) -> Bool { counts.all.any(count => count.slip.size > 0) }

spec fn credits_of(count_id: Int, counts: Counts) -> [Credit] {
  counts.credits.filter(credit => credit.count_id == count_id)
}

spec fn total_of(count_id: Int, country: Country, counts: Counts, channels: Channels) -> Int {
  claim result >= 0

  credits_of(count_id, counts).sum(credit => worth(credit.channel, country, channels))
}

// These two are about the same bag's earlier counts, and are 0 if it has none.

spec fn total_before(count_id: Int, country: Country, counts: Counts, channels: Channels) -> Int {
  earlier = counts.all.get(count_id)?.replaces else return 0
  total_of(earlier, country, counts, channels)
}

spec fn highest_before(count_id: Int, country: Country, counts: Counts, channels: Channels) -> Int {
  decreases count_id
  claim result >= 0

  earlier = counts.all.get(count_id)?.replaces else return 0
  max(
    total_of(earlier, country, counts, channels),
    highest_before(earlier, country, counts, channels),
  )
}

spec fn is_history_of(history: History, count_id: Int, counts: Counts, channels: Channels) -> Bool {
  every country: Country {
    cents_in(history.highest, country) == highest_before(count_id, country, counts, channels)
      and cents_in(history.last, country) == total_before(count_id, country, counts, channels)
  }
}

spec fn shortfall(count_id: Int, country: Country, counts: Counts, channels: Channels) -> Int {
  total = total_of(count_id, country, counts, channels)
  if total == total_before(count_id, country, counts, channels) { return 0 }
  max(highest_before(count_id, country, counts, channels) - total, 0)
}

// Whether the count has a warning, a note with no price or a shortfall.
pub spec fn is_in_doubt(count_id: Int, counts: Counts, channels: Channels) -> Bool {
  0 <= count_id < counts.all.size
    and (counts.all[count_id].has_warning()
      or credits_of(count_id, counts).any(credit => channels.value(credit.channel) is :unpriced(_))
      or any country: Country { shortfall(count_id, country, counts, channels) > 0 })
}

// Whether the count has a slip, and doesn't match it.
spec fn is_off(count_id: Int, counts: Counts, channels: Channels) -> Bool {
  0 <= count_id < counts.all.size and counts.all[count_id].slip.size > 0 and any country: Country {
    total_of(count_id, country, counts, channels) != (counts.all[count_id].slip.get(country) else 0)
  }
}

pub spec fn is_check_due(counts: Counts, channels: Channels) -> Bool {
  any count_id in 0..counts.all.size {
    stands(count_id, counts)
      and (is_in_doubt(count_id, counts, channels) or is_off(count_id, counts, channels))
  }
}

spec fn Section.has_notes_of(self, count_id: Int, counts: Counts, channels: Channels) -> Bool {
  @deposit.is_sum_of(credits_of(count_id, counts), channels)
}

// Whether the balances compare the section's totals with this slip, and leave out nothing on it.
pub spec fn Section.is_balanced_against(self, slip: Slip) -> Bool {
  every country: Country {
    row(@balances, country).is_true_of(country, @deposit.total(country), slip)
      and (not slip.has(country) or @balances.has(country))
  }
}

spec fn Section.has_figures_of(self, count_id: Int, counts: Counts, channels: Channels) -> Bool {
  0 <= count_id < counts.all.size
    and @is_balanced_against(counts.all[count_id].slip)
    and every country: Country {
      cents_in(@shortfalls, country) == shortfall(count_id, country, counts, channels)
    }
}

// Whether the section has exactly this count's notes, figures and verdicts.
pub spec fn Section.is_true_of(self, count_id: Int, counts: Counts, channels: Channels) -> Bool {
  @has_notes_of(count_id, counts, channels)
    and @has_figures_of(count_id, counts, channels)
    and @is_in_doubt == is_in_doubt(count_id, counts, channels)
    and @needs_check == (@is_in_doubt or is_off(count_id, counts, channels))
}

// Adds up a figure over the counts that stand.
pub spec fn sum_standing(sections: [Section], counts: Counts, figure: fn(Section) -> Int) -> Int {
  section = sections.last() else return 0
  last = sections.size - 1
  sum_standing(sections[..last], counts, figure)
    + if stands(last, counts) { figure(section) } else { 0 }
}

pub spec fn is_sum_of_rows(
  sums: balance.Balance,
  country: Country,
  sections: [Section],
  counts: Counts,
) -> Bool {
  sums.declared
      == sum_standing(sections, counts, section => row(section.balances, country).declared)
    and sums.over == sum_standing(sections, counts, section => row(section.balances, country).over)
    and sums.short
      == sum_standing(sections, counts, section => row(section.balances, country).short)
    and sums.undeclared
      == sum_standing(sections, counts, section => row(section.balances, country).undeclared)
}

// Each count's figures account for its total, so their sums account for the sum of the totals.
proof fn balances_add_up(sections: [Section], counts: Counts, country: Country) {
  require sections.size <= counts.all.size
  require every count_id, section in sections {
    section.is_balanced_against(counts.all[count_id].slip)
  }

  claim sum_standing(sections, counts, section => section.deposit.total(country))
    == sum_standing(sections, counts, section => row(section.balances, country).declared)
      + sum_standing(sections, counts, section => row(section.balances, country).over)
      - sum_standing(sections, counts, section => row(section.balances, country).short)
      + sum_standing(sections, counts, section => row(section.balances, country).undeclared)

  if sections.size > 0 {
    balances_add_up(sections[..sections.size - 1], counts, country)
  }
}

// Each credit is in exactly one count, so those that stand add up to the whole log.
proof fn sum_by_count(
  sections: [Section],
  counts: Counts,
  value: fn(Credit) -> Int,
  total: fn(Section) -> Int,
) {
  require every count_id, section in sections {
    total(section) == credits_of(count_id, counts).sum(value)
  }

  claim sum_standing(sections, counts, total)
    == counts.credits.sum(
      credit => if credit.count_id < sections.size and stands(credit.count_id, counts) {
        value(credit)
      } else {
        0
      }
    )

  if sections.size > 0 {
    sum_by_count(sections[..sections.size - 1], counts, value, total)
  }
}
