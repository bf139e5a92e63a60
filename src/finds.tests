import random

const units: List<Unit> = [:deposit('B'), :pit(1), :deposit('A')]

fn refusal(text: Str) -> Text {
  _ = read_finds(text, units) catch e { return e.message() }
  "accepted"
}

fn refusal_of_row(row: Str) -> Text { refusal("deposit,object,earliest\n{row}\n") }

test "reads a list as a spreadsheet saves it" {
  text =
    "\u{feff}Bag, Earliest,Object,Deposit\r\n7,300 BC,\"rim, burnt\", B\r\n,,,\r\n8,43,coin,A\r\n"
  expect read_finds(text, units) == [
    Find { unit: 0, object: "rim, burnt", earliest: -300 },
    Find { unit: 2, object: "coin", earliest: 43 },
  ]
}

test "columns that aren't read may share a name" {
  expect read_finds("notes,deposit,object,earliest,Notes\nworn,B,coin,43,bag 7\n", units)
    == [Find { unit: 0, object: "coin", earliest: 43 }]
}

table Heading | text: Str   | entry: Str {
  deposit     | "deposit"   | "B"
  object      | "Object"    | "coin"
  earliest    | " earliest" | "43"
  notes       | "notes"     | "A"
  loud_notes  | "NOTES"     | "1250"
  blank       | ""          | "pin"
}

test "a header is read just when it names each of the three columns once" (
  extras: List<Heading>,
  seed: u64,
) {
  others = extras.filter(heading => heading is :notes | :loud_notes | :blank)
  var headings = each(others, extras) + [:deposit, :object, :earliest]
  var rng = random.new(seed)
  rng.shuffle(edit headings)
  header = headings.map(heading => heading.text).join(",")
  text = "{header}\n{headings.map(heading => heading.entry).join(",")}\n"
  if headings.size == others.size + 3 {
    expect read_finds(text, units) == [Find { unit: 0, object: "coin", earliest: 43 }]
  } else {
    expect refusal(text) == "line 1: two columns have the same name"
  }
}

test refusal {
  "deposit,object,earliest" => "accepted"
  "deposit,object,date"     => `line 1: the header has no column "earliest"`
  ""                        => `line 1: the header has no column "deposit"`
}

test refusal_of_row {
  "a,coin,43"        => `line 2: the drawing has no deposit "a"`
  "1,coin,43"        => "line 2: pit 1 is only a cut, so give the letter of the fill that held the find"
  "pit 1,coin,43"    => "line 2: pit 1 is only a cut, so give the letter of the fill that held the find"
  "A, ,43"           => "line 2: the object has no name"
  "\nA,coin,Roman"   => `line 3: "Roman" isn't a year such as 1250, AD 43 or 300 BC`
  "A,coin,"          => `line 2: "" isn't a year such as 1250, AD 43 or 300 BC`
  "A,coin"           => "line 2: a row has a different number of cells than the header"
  " \n,\nA,coin,43"  => "accepted"
  "A,coin,10,000 BC" => "line 2: a row has a different number of cells than the header"
}

test "a pit is known only by its plain number, with or without the word pit" {
  name = each("01", "pit 01", "2", "pit 2", "Pit 1", "pit  1", "pit +1", "pit", "cut 1", "AB", "")
  expect refusal_of_row("{name},coin,43") == "line 2: the drawing has no deposit \"{name}\""
}

// The unit that a find under this name is put in if there's a sheet, or why it's refused.
fn placing_with_sheet(name: Str) -> Text {
  drawn = units + [:pit(0)]
  listed = Sheet.read("context,type,drawn,after\n02,layer,A,\n007,cut,1,\n", Set.of(drawn))
  joined = drawn.map(unit => listed.unit_for(unit))
  found = read_finds("deposit,object,earliest\n{name},coin,43\n", joined, listed) catch e {
    return e.complaint
  }

  joined[found[0].unit].label()
}

test placing_with_sheet {
  "B"       => "B"
  "A"       => "02"
  "2"       => "02"
  "0002"    => "02"
  "0"       => "the sheet has no context 0"
  "pit 0"   => "pit 0 is only a cut, so give the letter of the fill that held the find"
  "pit 1"   => "cut 007 holds no finds, so give the letter or number of its fill"
  "cut 007" => "cut 007 holds no finds, so give the letter or number of its fill"
  "cut 7"   => `the drawing has no deposit "cut 7"`
  "cut 02"  => `the drawing has no deposit "cut 02"`
  "pit 01"  => `the drawing has no deposit "pit 01"`
}
