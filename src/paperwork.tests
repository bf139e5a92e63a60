// Makes up a sheet of contexts for a modeled wall, and says what follows by the README's rules.
import random
import ./model { Century, Model, digits_of, name_of }
import ./stratigraphy { Context, Link, Unit }

data Record { context: Context, drawn: List<Unit> = [], after: List<Context> = [] }

pub type Paperwork { rng: random.Rng, wall: Model, records: List<Record> = [] }

// The numbers are small, so that they're often those of pits too.
fn Paperwork.new_record(edit self, is_cut: Bool) -> Size {
  number = u32(@records.size)
  width = u8("{number}".size + @rng.below(3))
  @records.push(Record { context: Context { number, width, is_cut } })
  @records.size - 1
}

// Now and then a join or an after goes straight against the wall. Others may do so in combination.
fn Paperwork.is_allowed(edit self, later: [Unit], older: [Unit]) -> Bool {
  @rng.below(60) == 0 or not older.any(top => later.any(bottom => @wall.is_later(top, bottom)))
}

fn Paperwork.list(edit self, unit: Unit) {
  is_cut = unit is :pit(_)
  for index, record in copy @records {
    if record.context.is_cut == is_cut
        and @rng.below(2) == 0
        and @is_allowed([unit], record.drawn)
        and @is_allowed(record.drawn, [unit]) {
      @records[index].drawn.push(unit)
      return
    }
  }

  index = @new_record(is_cut)
  @records[index].drawn.push(unit)
}

pub fn made_up_paperwork(seed: u64, take wall: Model) -> Paperwork {
  var paperwork = Paperwork { rng: random.new(seed), wall }
  for unit in copy paperwork.wall.units {
    if paperwork.rng.below(4) > 0 { paperwork.list(unit) }
  }

  for _ in 0..=paperwork.rng.below(5) { _ = paperwork.new_record(paperwork.rng.below(3) == 0) }
  paperwork.rng.shuffle(edit paperwork.records)
  for _ in 0..paperwork.rng.below(20) {
    later = paperwork.rng.below(paperwork.records.size)
    older = paperwork.records[paperwork.rng.below(paperwork.records.size)]
    record = paperwork.records[later]
    if record != older and paperwork.is_allowed(record.drawn, older.drawn) {
      paperwork.records[later].after.push(older.context)
    }
  }

  paperwork
}

pub fn Paperwork.sheet(self) -> Text {
  lines = @records.map(record => {
    kind = if record.context.is_cut { "cut" } else { "layer" }
    drawn = record.drawn.map(unit => "{name_of(unit).trim_prefix("pit ")}").join(" ")
    after = record.after.map(context => "{context.number}").join(" ")
    "{digits_of(record.context)},{kind},{drawn},{after}\n"
  })

  "context,type,drawn,after\n{lines.join("")}"
}

fn Paperwork.whole(self, part: Unit) -> Unit {
  record = @records.first_where(record => record.drawn.has(part)) else return part
  :context(record.context)
}

// The wall and the sheet together, with finds under letters and numbers.
pub fn Paperwork.model(edit self) -> Model {
  var units = Set.of(@wall.units.map(unit => @whole(unit))), links = Set<Link>()
  var labels = List<(Unit, Text)>()
  for later in @wall.units {
    if later is :deposit(letter) { labels.push((@whole(later), "{letter}")) }
    for older in @wall.units {
      if @wall.is_later(later, older) {
        links.add(Link { later: @whole(later), older: @whole(older) })
      }
    }
  }

  for record in @records {
    later = Unit.context(record.context)
    units.add(later)
    for older in record.after { links.add(Link { later, older: :context(older) }) }
    if not record.context.is_cut {
      labels.push((later, "{"0".repeat(@rng.below(3))}{record.context.number}"))
    }
  }

  var model = Model.new(units.keys(), links)
  centuries: List<Century> = [-3, -2, -1, 1, 2, 3]
  for _ in 0..@rng.below(10) {
    (unit, label) = labels[@rng.below(labels.size)]
    model.bury_in(unit, label, centuries[@rng.below(centuries.size)])
  }

  model
}

// Each true step that a refusal could give, with the names that it leads from and to.
fn Paperwork.true_steps(self) -> Map<Text, List<(Unit, Unit)>> {
  var steps = Map<Text, List<(Unit, Unit)>>()
  for later in @wall.units {
    for older in @wall.units.filter(older => @wall.is_later(later, older)) {
      steps["{name_of(later)} is later than {name_of(older)}"] = [(later, older)]
    }
  }

  for index, record in @records {
    whole = Unit.context(record.context)
    place = "at line {index + 2} of the sheet"
    for context in record.after {
      older = Unit.context(context)
      steps["{name_of(whole)} is later than {name_of(older)} {place}"] = [(whole, older)]
    }

    for part in record.drawn {
      steps["{name_of(part)} is listed as {name_of(whole)} {place}"] = [
        (part, whole),
        (whole, part),
      ]
      for other in record.drawn.filter(other => other != part) {
        both = "{name_of(part)} and {name_of(other)}"
        steps["{both} are joined as {name_of(whole)} {place}"] = [(part, other)]
      }
    }
  }

  steps
}

// Every step is true, and each goes on from the name where the one before it ended.
pub fn Paperwork.expect_real_loop(self, refusal: Str) {
  heading = "trench: sheet: these steps contradict each other: "
  expect refusal.starts_with(heading) and refusal.contains("is later than")

  true_steps = @true_steps()
  var ways = List<List<(Unit, Unit)>>()
  for step in refusal.trim().trim_prefix(heading).split_text("; ") {
    statement = if step.ends_with("of the drawing") { step.cut_text(" at line ").0 } else { step }
    expect true_steps.has(statement)
    ways.push(true_steps[statement])
  }

  start = ways[0][0].0
  var reached = start
  for choices in ways {
    expect choices.any(way => way.0 == reached)
    for way in choices.filter(way => way.0 == reached) { reached = way.1 }
  }

  expect reached == start
}
