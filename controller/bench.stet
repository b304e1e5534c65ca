import ./machine { Machine }

// A stand-in for the machine, which has power for only so many bytes.
pub data Bench { power: Int = Int.max_value(), sewn: List<u8> = [] }

pub Bench is Machine {
  fn sews(edit self, bytes: [u8]) -> Bool {
    if @power < bytes.size { return false }
    @power -= bytes.size
    @sewn.extend(bytes)
    true
  }
}
