import ./jobs { jobs }

fn wind_after(ticks: Int) -> Text {
  var lift = Lift.new(jobs[3])
  for _ in 0..ticks { lift.tick() }
  wind_warning(lift).text.trim()
}

test "the player is warned of a gust, and of its direction" {
  expect wind_after(100) == "calm"
  expect wind_after(300) == "→→→ gust coming"
  expect wind_after(500) == "→→→ GUST"
  expect wind_after(1400) == "←←← gust coming"
}
