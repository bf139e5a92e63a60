// Checks what's read from the walls of made-up sites against what really happened.
import ./drawing { Place }
import ./site/checks { expect_read, expect_read_or_fairly_refused, refusal_of }
import ./site/making { Style, air, made_up_site }
import ./site/refusals { is_in_doubt, junctions }

test "a wall is read as its history made it" (seed: u64, style: Style) {
  expect_read_or_fairly_refused(made_up_site(seed, style))
}

test "every wall with gaps is read, and so are most without" {
  set_time_limit(120s)
  style = each(
    Style {},
    Style { has_every_ending: true },
    Style { has_every_ending: true, has_split_deposits: true },
  )

  var read_without_gaps = 0
  for seed in 0..2000 {
    expect_read(made_up_site(u64(seed), Style { ..style, has_gaps: true }))

    site = made_up_site(u64(seed), style)
    expect_read_or_fairly_refused(site)
    if refusal_of(site) is none { read_without_gaps += 1 }
  }

  expect read_without_gaps > 1500
}

test "a number that runs on under another edge's side never gives it to the wrong pit" {
  set_time_limit(120s)
  style = Style { has_gaps: each(true, false), has_every_ending: true, has_long_numbers: true }
  var read_with_passing_side = 0
  for seed in 0..4000 {
    site = made_up_site(u64(seed), style)
    overruns = site.overruns.filter(overrun => site.event_at(overrun.y, overrun.x) is not none)
    if overruns.is_empty() { continue }
    expect_read_or_fairly_refused(site)
    if refusal_of(site) is none and not overruns.any(overrun => is_in_doubt(site, overrun)) {
      read_with_passing_side += 1
    }
  }

  expect read_with_passing_side > 25
}

test "a number that's all that's left of a floor never gets another pit's mark" {
  set_time_limit(120s)
  style = Style { has_every_ending: each(true, false), has_bare_numbers: true }
  var tried = 0
  for seed in 0..4000 {
    site = made_up_site(u64(seed), style)
    if site.bare_numbers.is_empty() { continue }
    expect_read_or_fairly_refused(site)
    tried += 1
  }

  expect tried > 100
}

test "a site where a floor's bare number once took a later pit's side is refused" {
  site = made_up_site(25, Style { has_split_deposits: true, has_bare_numbers: true })
  expect refusal_of(site) == :side_of_two_pits(Place { line: 10, column: 19 })
}

// A scrap of floor that was rubbed out looks like a stone, so sites without stones are tried too.
test "a wall with stones in its floors is read, unless two edges look like one line" {
  set_time_limit(120s)
  style = Style { has_every_ending: each(true, false), has_stones: each(true, false) }
  var read_with_stone_over_side = 0
  for seed in 0..20_000 {
    site = made_up_site(u64(seed), style)
    if not junctions(site).any(junction => site.cells[junction.y - 1][junction.x] == air) {
      continue
    }

    expect_read_or_fairly_refused(site)
    if refusal_of(site) is none { read_with_stone_over_side += 1 }
  }

  expect read_with_stone_over_side > 25
}

test "a side that's alone in ending on its number keeps it, whatever it faces across a gap" {
  style = Style { has_every_ending: true, has_long_numbers: true }
  expect_read(made_up_site(each(33682, 71026), Style { ..style, has_gaps: true }))
  expect_read(made_up_site(36989, style))
}

test "a number is refused when its own side touches another pit's, and so seems to go on too" {
  style = Style { has_every_ending: true, has_long_numbers: true }
  site = made_up_site(each(525394, 570774), style)
  expect refusal_of(site) is some(:stray_number(_))

  tangled = made_up_site(1072298, style)
  expect refusal_of(tangled) is not none
  expect_read_or_fairly_refused(tangled)
}

test "a wall is read when a thin stake-hole has no room for its number, and is rubbed out" {
  expect_read(made_up_site(223136, Style { has_gaps: true, has_every_ending: true }))
}

// Earlier ways of tracing gave a mark of these walls to the wrong pit.
test "crowded junctions aren't misread" {
  seed: u64 = each(136, 557, 2047, 2299, 9387, 13747, 296535, 317183, 521499)
  expect_read_or_fairly_refused(made_up_site(seed, Style {}))
}
