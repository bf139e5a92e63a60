const in_drawing: List<Unit> = [
  :deposit('A'),
  :deposit('a'),
  :deposit('é'),
  :pit(1),
  :pit(2),
  :pit(1234567890),
]

// What the sheet says, or why it's refused.
fn reading(text: Str) -> Text {
  sheet = Sheet.read(text, Set.of(in_drawing)) catch e { return e.message() }
  contexts = sheet.entries.map((_, entry) => Unit.context(entry.context).label())
  owners = sheet.owners.map((unit, entry) => "{unit.label()}={entry.context.number}")
  afters = sheet.afters.map((link, _) => "{link.later.label()}>{link.older.label()}")
  (contexts + owners + afters).join(", ")
}

fn reading_of_rows(rows: Str) -> Text { reading("context,type,drawn,after\n{rows}\n") }

test "reads a sheet as a spreadsheet saves it" {
  lines = [
    "\u{feff}Notes, After,DRAWN,Type,Context,notes",
    "\"silt,\r\ngrey\",\"3\r\n 4\", A\u{a0}é , Fill , 002 ,",
    ",,,,,",
    ",,1,CUT,3,",
    ",,,layer,4,",
  ]

  expect reading(lines.join("\r\n")) == "002, cut 3, 4, A=2, é=2, pit 1=3, 002>cut 3, 002>4"
}

test reading {
  "context,type,drawn,after"      => ""
  ""                              => `line 1: the header has no column "context"`
  "context,type,drawn"            => `line 1: the header has no column "after"`
  "context,type,drawn,after,Type" => "line 1: two columns have the same name"
  "context,type,drawn,after,x\n1,cut,,,\"a\n\"\nx,cut,,," =>
    `line 4: "x" isn't a context's number, which is 1 to 9 digits`
}

test reading_of_rows {
  "0,deposit,,\n999999999,cut,," => "0, cut 999999999"
  "1,fill,a,07 7\n007,layer,A,"  => "1, 007, a=1, A=7, 1>007"
  "2,cut,01 1234567890,"         => "cut 2, pit 1=2, pit 1234567890=2"
  "1,layer,A"                    => "line 2: a row has a different number of cells than the header"
  "1,wall,,"                     => `line 2: "wall" isn't a type, which is cut, deposit, layer or fill`
  "1,,,"                         => `line 2: "" isn't a type, which is cut, deposit, layer or fill`
  "7,layer,,\n\n007,cut,,"       => "line 4: context 7 is listed twice, first at line 2"
  "1,layer,A,\n2,layer,a A,"     => "line 3: A is listed twice, first at line 2"
  "1,cut,1 01,"                  => "line 2: pit 1 is listed twice, first at line 2"
  "1,layer,B,"                   => `line 2: the drawing has no letter or pit "B"`
  "1,layer,Aa,"                  => `line 2: the drawing has no letter or pit "Aa"`
  "1,cut,3,"                     => `line 2: the drawing has no letter or pit "3"`
  "1,cut,99999999999999999999,"  => `line 2: the drawing has no letter or pit "99999999999999999999"`
  "1,cut,A,"                     => "line 2: A is a deposit's letter, so it can't be listed under a cut"
  "1,fill,2,"                    => "line 2: pit 2 is a cut, so it can't be listed under a deposit"
  "1,layer,,\n3,layer,,1 2"      => "line 3: this is after context 2, which has no row"
}

test "a context's number is 1 to 9 digits, in its own row and in an after" {
  number = each("A", "-1", "+1", "1.0", "1_0", "١", "1234567890", "0000000007")
  expect reading_of_rows(each("{number},layer,,", "7,layer,,{number}"))
    == "line 2: \"{number}\" isn't a context's number, which is 1 to 9 digits"
}

test "a row with no number is refused, unless it's blank" {
  expect reading_of_rows(",layer,,")
    == `line 2: "" isn't a context's number, which is 1 to 9 digits`
}

test "a mistyped row is reported before the after that can't find it" {
  expect reading_of_rows("1,layer,,104\n1O4,layer,,").starts_with(`line 3: "1O4" isn't`)
}
