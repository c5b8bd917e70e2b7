// The quantities and names that the other modules share, each with the range that's accepted.

pub const max_plants = 12

pub type Liters = Int where 0 <= it <= 100_000
pub type SomeLiters = Int where 1 <= it <= 100_000
pub type Allowance = Int where 0 <= it <= 100_000_000
pub type Minutes = Int where 0 <= it <= 24 * 60
pub type Centimeters = Int where 1 <= it <= 10_000

// What the office calls a tanker, a plant or a place. It has just one spelling, so that "Ennis" and
// "ennis " can't become two places.
pub type Name = Text where is_name(it), "must be 1 to 64 lower-case letters, digits and hyphens"

fn is_name(text: Str) -> Bool {
  1 <= text.size <= 64 and text.bytes.all(byte => byte is 'a'..='z' | '0'..='9' | '-')
}

expect is_name("ennis-2") and not is_name("Ennis") and not is_name("ennis ") and not is_name("")
