// The names and measures that the other modules share. Each range is far wider than any real truck
// needs, and is checked as a request is read.

pub type Name = Text where is_name(it), "must be 1 to 80 printable characters"

// A weight that someone entered or a scale gave.
pub type Kg = Int where 1 <= it <= 500_000

// A distance along the truck, measured rearward from any point at or ahead of its steering axle.
pub type PositionMm = Int where 0 <= it <= 60_000

pub type LogLengthMm = Int where 1_000 <= it <= 30_000

pub fn is_name(text: Str) -> Bool {
  not text.is_blank()
    and text.char_count() <= 80
    and not text.char_list().any(char => char.is_unsafe_to_print())
}

pub fn are_distinct(names: [Name]) -> Bool { Set.of(names).size == names.size }

test is_name {
  "Skogsväg 12"  => true
  "å".repeat(80) => true
  "a".repeat(81) => false
  " "            => false
  "two\nlines"   => false
}
