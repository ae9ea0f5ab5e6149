// The console's numbers and names. Each one's range is part of its type, so it's checked once,
// where it's read from a request or from the disk.

pub const lamp_count = 512  // As many as one DMX line carries.

// Lamps count from 0 in the code, and from 1 in the protocol.
pub type Lamp = Int where 0 <= it < lamp_count

pub type Level = u8 where it <= 100  // In percent.

pub type Look = [Level; lamp_count]

pub const dark: Look = [0; lamp_count]

// The decimals make room for a new cue between two others.
pub type CueNumber = Hundredths where 0 < it < 10_000
pub type Hundredths = Decimal(2)

pub type Millis = Int where 0 <= it <= 3_600_000  // A fade or a wait, of up to an hour.

pub type Instant = Size  // Milliseconds since the console started.

pub const end_of_time: Instant = 1 << 56

pub type Seconds = Decimal(3)  // How the protocol writes a time.

pub type Watts = Int where 1 <= it <= 100_000

pub type CircuitName = Text where is_circuit_name(it)

fn is_circuit_name(text: Str) -> Bool {
  1 <= text.size <= 32 and text.bytes.all(byte => byte is 'a'..='z' | '0'..='9' | '-')
}
