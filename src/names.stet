// What teams, screens, parameters, lookups and links may be called.

// Names go in paths and are compared exactly, so each has just one spelling.
pub type Name = Text where is_name(it), "must be 1 to 64 of a-z, 0-9, _ and -"

fn is_name(text: Str) -> Bool {
  1 <= text.size <= 64 and text.bytes.all(byte => byte is 'a'..='z' | '0'..='9' | '_' | '-')
}

expect is_name("order_id") and is_name("sale-2027") and is_name("a".repeat(64))
expect not is_name(each("", "Order", "a b", "a/b", "..", "é", "a".repeat(65)))

pub fn are_distinct(names: [Name]) -> Bool { Set.of(names).size == names.size }
