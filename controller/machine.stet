// Your firmware provides this. It returns false if the power is failing or the bytes can't be sent.
pub port Machine {
  sews(bytes: [u8]) -> Bool
}

pub data Stopped {}

pub fn sew(bytes: [u8]) fails Stopped {
  if not Machine.sews(bytes) { fail Stopped {} }
}
