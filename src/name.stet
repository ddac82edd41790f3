// The name of a shop or of a market. Other players see it, so it can't hold anything that would
// pass for a message or upset a table.
pub type Name = Text where is_name(it)

fn is_name(text: Str) -> Bool {
  1 <= text.size <= 12 and text.bytes.all(byte => byte is 'a'..='z' | '0'..='9')
}

expect is_name("ann") and is_name("shop24shop24")
expect not is_name(each("", "a b", "Ann", "é", "a\r", "thirteenbytes"))
