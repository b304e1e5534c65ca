// Somewhere to send bytes. With a closure that does nothing, the compiler would drop part of each
// call, and its frame would be smaller than a real caller's.

pub port Line {
  accepts(bytes: [u8]) -> Bool
}

pub data Jammed {}

pub fn send(bytes: [u8]) fails Jammed {
  if not Line.accepts(bytes) { fail Jammed {} }
}
