// What's printed on a shelf label.
import bytes { Bytes }
import ./codes { Code }

pub type Money = Decimal(2)
pub type Price = Money where it >= 0, "can't be negative"

// The fields are in the order that staff walk them.
pub data Place { aisle: Int, bay: Int, shelf: Int }

pub Place is Ordered, Bytes

pub Place is Shown {
  fn text(self) -> Text { "aisle {@aisle}, bay {@bay}, shelf {@shelf}" }
}

// A change to any of these takes a new label.
pub data Wording { name: Text, place: Place, price: Price }

// One piece of paper.
pub data Label {
  code: Code,
  sku: Text,
  wording: Wording,
  edition: Int,  // Which of the changes to its place this label was printed for.
  reprint_of: Code?,
}
