// The names that people give to accounts, routes, steps, benches and orders.
import unicode

// Names are compared exactly, so one with a stray space would look like another and not match it.
pub type Name = Text
  where is_name(it), "must be 1 to 100 printable characters, with no space at either end"

fn is_name(text: Str) -> Bool {
  1 <= text.char_count() <= 100
    and unicode.trim(text) == text
    and not text.chars.any(char => Int(char) < 32 or char.is_unsafe_to_print())
}

expect is_name("heat treatment") and is_name("پالش")
expect not is_name(each("", " ", "grinding ", "a\nb", "a\u{0}b", "x".repeat(101)))
