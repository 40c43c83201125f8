test "a deal is the same each time, and differs by level, number and attempt" (number: Number) {
  dealt = deal(:busy, number, 0)
  expect dealt == deal(:busy, number, 0)
  for other in [deal(:murky, number, 0), deal(:busy, number % 999 + 1, 0), deal(:busy, number, 1)] {
    expect other.map(plan => plan.name) != dealt.map(plan => plan.name)
    expect other.map(plan => plan.route) != dealt.map(plan => plan.route)
    expect other.map(plan => plan.knots) != dealt.map(plan => plan.knots)
    expect other.map(plan => plan.enters) != dealt.map(plan => plan.enters)
  }
}

test "every ship that's dealt has her own name, a speed on her slider, and times that fall on ticks" (
  level: Level,
  number: Number,
  attempt: u8,
) {
  scripts = deal(level, number, attempt)
  expect Set.of(scripts.map(plan => plan.name)).size == scripts.size
  for plan in scripts {
    expect [plan.knots, plan.detour?.knots else 2].all(knots => 2 <= knots <= plan.kind.top_knots)
    expect plan.enters % 10 == 0 and (plan.detour?.at else 0) % 10 == 0
  }
}
