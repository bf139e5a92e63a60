// Runs the command on made-up sites, sheets and scribbles.
import random
import server/scenarios { CommandResult, run_command, write_file }
import /src/main { with_sheet, with_wall }
import /src/model { Century }
import /src/paperwork { made_up_paperwork }
import /src/site/checks { expect_read_or_fairly_refused, refusal_of }
import /src/site/making { Style, made_up_site }
import /src/site/truth { model_of }

fn expect_site_as_modeled(seed: u64, style: Style, finds: [(u8, Century)]) {
  dug = made_up_site(seed, style)
  expect_read_or_fairly_refused(dug)
  expected = model_of(dug, finds)
  with_wall([dug.text()], () => {
    write_file("finds", expected.finds_csv())
    outcome = run_command("wall finds")
    if refusal_of(dug) is none {
      expect outcome.exit_code == 0 and outcome.stderr == ""
      expected.expect_table(outcome.stdout)
      without_cuts = run_command("wall finds --no-cuts")
      expected.expect_table_without_cuts(outcome.stdout, without_cuts.stdout)
    } else {
      expect outcome.exit_code == 1 and outcome.stdout == ""
    }
  })
}

test "the table for a wall with pits matches the model" (
  seed: u64,
  style: Style,
  finds: List<(u8, Century)>,
) with scenarios {
  expect_site_as_modeled(seed, style, finds)
}

test "the table for a site with finds scattered all through it matches the model" with scenarios {
  seed = u64(each(0..100))
  var rng = random.new(seed)
  centuries: List<Century> = [-3, -2, -1, 1, 2, 3]
  finds = List.filled_by(8, _ => (u8(rng.below(256)), centuries[rng.below(centuries.size)]))
  style = Style { has_gaps: each(true, false), has_every_ending: true, has_split_deposits: true }
  expect_site_as_modeled(seed, style, finds)
}

test "a sheet with only a header changes no table" (
  seed: u64,
  style: Style,
  finds: List<(u8, Century)>,
) with scenarios {
  dug = made_up_site(seed, style)
  with_sheet([dug.text()], [], () => {
    write_file("finds", model_of(dug, finds).finds_csv())
    files = each("wall", "wall finds")
    expect run_command("{files} --contexts sheet") == run_command(files)
  })
}

// Runs a made-up site with a made-up sheet, checks the outcome against the model, and returns it.
fn run_and_check_sheet(seed: u64) -> CommandResult {
  dug = made_up_site(seed, Style {
    has_gaps: true,
    has_every_ending: true,
    has_split_deposits: true,
  })

  var paperwork = made_up_paperwork(seed, model_of(dug, []))
  expected = paperwork.model()
  write_file("wall", dug.text())
  write_file("sheet", paperwork.sheet())
  write_file("finds", expected.finds_csv())

  outcome = run_command("wall finds --contexts sheet")
  without_cuts = run_command("wall finds --contexts sheet --no-cuts")
  if expected.units.any(unit => expected.is_later(unit, unit)) {
    expect outcome.exit_code == 1 and outcome.stdout == ""
    paperwork.expect_real_loop(outcome.stderr)
    expect without_cuts == outcome
    return outcome
  }

  expect outcome.exit_code == 0 and outcome.stderr == ""
  expected.expect_table(outcome.stdout)
  expected.expect_table_without_cuts(outcome.stdout, without_cuts.stdout)
  outcome
}

test "a site with a sheet matches the model, or is refused with a real loop" with scenarios {
  set_time_limit(120s)
  with_wall([], () => {
    var accepted = 0
    for seed in 0..400 {
      if run_and_check_sheet(u64(seed)).exit_code == 0 { accepted += 1 }
    }

    expect 100 < accepted < 300
  })
}

table Ink     | character: Char {
  a           | 'A'
  b           | 'B'
  blank       | '.'
  left_wall   | '['
  left_slope  | '\\'
  floor       | '_'
  right_slope | '/'
  right_wall  | ']'
  one         | '1'
  two         | '2'
  next_row    | '\n'
}

test "any scribble gives a table or a one-line refusal" (inks: List<Ink>) with scenarios {
  with_wall([inks.map(ink => "{ink.character}").join("")], () => {
    outcome = run_command("wall")
    if outcome.exit_code == 0 {
      expect outcome.stdout.starts_with("Unit") and outcome.stderr == ""
    } else {
      expect outcome.exit_code == 1 and outcome.stdout == "" and outcome.stderr.lines().size == 1
    }
  })
}
