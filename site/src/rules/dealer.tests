import codec
import sha256
import time { Date }
import ./gentle { is_gentle }
import ./helpers { shown }
import ./line { after_all, is_clear }
import ./plain_search

test "every worry in the pool could turn gentle, and is there once" {
  for worry in pool {
    expect not is_gentle(worry) and not wishes.of(worry).is_empty()
  }

  expect Set.of(pool).size == pool.size
}

test "two months of nights are all different, and each is a short puzzle" {
  set_time_limit(120s)
  nights = List.filled_by(60, day => deal(20_800 + day))
  expect Set.of(nights.map(night => night.worries)).size == 60
  for night in nights {
    expect night.worries.size == 4 and night.allowed() <= 6
    expect night.par() < changes_one_by_one(night.worries)
    expect is_clear(after_all(night.worries, night.solution))
    expect not plain_search.can_clear(night.worries, night.par() - 1)
  }
}

fn day_number(date: Str) -> Int { (Date.parse(date) else panic("not a date")).day_number() }

fn dealt(day: Int) -> Text {
  night = deal(day)
  "{shown(night.worries)} in {night.par()}"
}

// Links to these nights have been shared. If they fail, don't just record the new answers: a change
// to the seed, the pool, the gentle list or the search has changed where those links lead.
expect dealt(day_number("2027-01-08")) == "FLOOD GALE GAFFE RATS in 5"
expect dealt(day_number("2027-01-09")) == "COLD FEAR RISK DARK in 5"
expect dealt(day_number("2028-02-29")) == "HISS DESK CASH RATS in 4"
expect dealt(day_number("1969-12-31")) == "RATS RENT STORM PANIC in 5"
expect dealt(day_number("9999-12-31")) == "LATE DEBT BANK BUMP in 5"

// These dates pass over DUES, BAGS, HISS and LOCK, which a quicker search would find a way for.
test "a deal that ran out of effort is still passed over" {
  set_time_limit(120s)
  expect dealt(day_number("3810-08-30")) == "FORM BANG LICE TAX in 5"
  expect dealt(day_number("4338-02-03")) == "MOAN HOWL HAIL DOUBT in 5"
}

// The dates that the second edition of the gentle list dealt anew, with their nights before and
// since.
const dealt_anew: List<(Text, Text, Text)> = [
  ("2027-01-12", "PANIC MOAN LIST HOWL in 5", "GUILT RUST LOST FATE in 5"),
  ("2027-01-18", "COLD HOWL DESK LICE in 4", "GUILT CASH MOAN DUES in 5"),
  ("2027-01-28", "SHAME LOAN SCAM RISK in 5", "GUILT HISS CASH SLUG in 5"),
  ("2027-02-10", "TAX LOCK MOLD FEAR in 5", "RENT WORK GUILT TAX in 5"),
  ("2027-05-20", "CHORE RUST FOG TICK in 5", "SHAME DIET EMAIL GUILT in 5"),
  ("2027-06-09", "COST BILLS TASK MUD in 5", "RISK GUILT LICE LIST in 4"),
  ("2027-06-28", "EMAIL GUILT DOOM DIET in 5", "EMAIL GUILT DOOM DIET in 4"),
  ("2027-06-30", "LATE BUMP TIME DAMP in 4", "RISK GUILT FEES VOID in 5"),
  ("2027-07-12", "TAX SHAME RUST RENT in 5", "GUILT RISK PAIN DIET in 5"),
  ("2027-08-10", "MOLD TASK MONEY TIME in 5", "GUILT HISS EXAM EMAIL in 5"),
  ("2027-10-15", "LATE DAMP RASH GHOST in 5", "GUILT CHORE BILLS LOST in 5"),
  ("2027-10-18", "DEBT ROT BANK DAMP in 5", "JOB DOOM SPAM GUILT in 5"),
  ("2027-10-24", "HISS GUILT SHAME MOAN in 5", "CREAK DEBT RUST TOLL in 5"),
  ("2027-10-25", "RISK BUG MUD CREAK in 5", "TOLL SHAME DOOM GUILT in 5"),
  ("2027-11-07", "MOAN BAGS FLU DENT in 5", "EMAIL MOLD GUILT FOG in 5"),
  ("2027-12-12", "BUG BILLS NEWS FAIL in 4", "CHORE LIST FOG GUILT in 4"),
  ("2027-12-20", "DOOM VOID FEAR DUES in 5", "FEAR JOB GUILT GAFFE in 5"),
]

test "every night of 2027 is the one that it has always been, but for those dealt anew" {
  set_time_limit(5m)
  new_year = day_number("2027-01-01")
  var year = List.filled_by(365, day => dealt(new_year + day))
  for row in dealt_anew {
    (date, before, since) = row
    expect year[day_number(date) - new_year] == since
    year[day_number(date) - new_year] = before
  }

  expect codec.hex(sha256.sha256(year.join("\n")))
    == "52dfdcf20ed2119f8068bdca3d7fbe3171af668e5352c55ed3f9d2ed7a49304d"
}
