// The terms that every stage shares: the units of a site, and the links that put one after another.
import ./drawing { Place }

// A context from the site's sheet. `width` is how many digits its own row gives its number.
pub data Context { number: u32, width: u8, is_cut: Bool }

// Something that has a place in the sequence. A pit is the act of digging, apart from its fill.
pub type Unit = deposit(Char) | pit(Int) | context(Context)

// Any one character is taken for a letter, so the caller has to see whether it's drawn.
pub fn deposit_named(word: Str) -> Unit? {
  (letter, size) = try word.bytes.decode_char(0)
  if size == word.size { Unit.deposit(letter) } else { none }
}

// How a unit is printed. Nothing is looked up by this.
pub fn Unit.label(self) -> Text {
  match self {
    :deposit(letter) => "{letter}"
    :pit(number) => "pit {number}"
    :context(context) => {
      number = Int(context.number).zero_pad(context.width)
      if context.is_cut { "cut {number}" } else { number }
    }
  }
}

pub fn Unit.is_cut(self) -> Bool {
  match self {
    :deposit(_) => false
    :pit(_) => true
    :context(context) => context.is_cut
  }
}

pub data Link { later: Unit, older: Unit }

pub type Source = drawing(Place) | sheet(line: Int)

Source is Shown {
  fn text(self) -> Text {
    match self {
      :drawing(place) => "{place}"
      :sheet(line) => "line {line}"
    }
  }
}

// A link as a file gives it, before any of its letters or pits is joined into a context.
pub data Evidence { link: Link, source: Source }

pub fn Evidence.statement(self) -> Text {
  "{@link.later.label()} is later than {@link.older.label()} at {@source}"
}
