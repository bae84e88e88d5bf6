import codec
import sha256
import time { Date }
import ./gentle { is_gentle }
import ./helpers { shown }
import ./line { after_all, is_clear }
import ./plain_search

test "every worry in the pool could turn gentle, and is there once" {
  for worry in pool {
    expect not is_gentle(worry) and not wishes.of(worry).is_empty()
  }

  expect Set.of(pool).size == pool.size
}

test "two months of nights are all different, and each is a short puzzle" {
  set_time_limit(120s)
  nights = List.filled_by(60, day => deal(20_800 + day))
  expect Set.of(nights.map(night => night.worries)).size == 60
  for night in nights {
    expect night.worries.size == 4 and night.allowed() <= 6
    expect night.par() < changes_one_by_one(night.worries)
    expect is_clear(after_all(night.worries, night.solution))
    expect not plain_search.can_clear(night.worries, night.par() - 1)
  }
}

fn day_number(date: Str) -> Int { (Date.parse(date) else panic("not a date")).day_number() }

fn dealt(day: Int) -> Text {
  night = deal(day)
  "{shown(night.worries)} in {night.par()}"
}

// Links to these nights have been shared. If they fail, don't just record the new answers: a change
// to the seed, the pool, the gentle list or the search has changed where those links lead.
expect dealt(day_number("2027-01-08")) == "FLOOD GALE GAFFE RATS in 5"
expect dealt(day_number("2027-01-09")) == "COLD FEAR RISK DARK in 5"
expect dealt(day_number("2028-02-29")) == "HISS DESK CASH RATS in 4"
expect dealt(day_number("1969-12-31")) == "RATS RENT STORM PANIC in 5"
expect dealt(day_number("9999-12-31")) == "LATE DEBT BANK BUMP in 5"

test "every night of 2027 is the one that it has always been" {
  set_time_limit(5m)
  year = List.filled_by(365, day => dealt(day_number("2027-01-01") + day)).join("\n")
  expect codec.hex(sha256.sha256(year))
    == "52dfdcf20ed2119f8068bdca3d7fbe3171af668e5352c55ed3f9d2ed7a49304d"
}
