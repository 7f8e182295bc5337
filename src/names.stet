// The names and free text that come in with requests.

// A shipping line's code, such as MSC.
pub type LineCode = Text
  where 2 <= it.size <= 8 and it.bytes.all(is_capital_or_digit),
    "must be 2 to 8 capital letters or digits"

pub type CoverName = Text
  where 1 <= it.size <= 20 and it.bytes.all(is_capital_or_digit),
    "must be 1 to 20 capital letters or digits"

pub type Name = Text
  where not it.is_blank() and it.char_count() <= 100, "must be 1 to 100 characters"

pub type Reason = Text
  where not it.is_blank() and it.char_count() <= 1000, "must be 1 to 1000 characters"

fn is_capital_or_digit(byte: u8) -> Bool { byte is 'A'..='Z' | '0'..='9' }

// The check digit isn't tested, since a box that's painted with a wrong one still has to be moved.
pub type Container = Text
  where is_container_number(it), "must be four capital letters and seven digits"

fn is_container_number(text: Str) -> Bool {
  text.size == 11
    and text.bytes[..4].all(byte => byte is 'A'..='Z')
    and text.bytes[4..].all(byte => byte.is_digit())
}

pub fn has_repeat<T: Key + Copy>(items: [T]) -> Bool { Set.of(items).size < items.size }
