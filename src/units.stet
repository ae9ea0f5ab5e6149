// The console's numbers and names. Each one's range is part of its type, so it's checked once,
// where it's read from a request or from the disk.

pub type Watts = Int where 1 <= it <= 100_000

pub type CircuitName = Text where is_circuit_name(it)

fn is_circuit_name(text: Str) -> Bool {
  1 <= text.size <= 32 and text.bytes.all(byte => byte is 'a'..='z' | '0'..='9' | '-')
}
