import ./gentle { is_gentle }
import ./line { after_all, is_clear }

test "every worry in the pool could turn gentle, and is there once" {
  for worry in pool {
    expect not is_gentle(worry) and not wishes.of(worry).is_empty()
  }

  expect Set.of(pool).size == pool.size
}

test "two months of nights are all different, and each is a short puzzle" {
  set_time_limit(120s)
  nights = List.filled_by(60, day => deal(20_800 + day))
  expect Set.of(nights.map(night => night.worries)).size == 60
  for night in nights {
    expect night.worries.size == 4 and night.allowed() <= 6
    expect night.par() < changes_one_by_one(night.worries)
    expect is_clear(after_all(night.worries, night.solution))
  }
}
