// The start of each of the encoder's lists of two-byte phrases, by its hash.
//
// A link has 10 bits, and these are stored end to end. With 16 bits for each, an encoder and its
// stack wouldn't fit in four kilobytes.

// The index of an entry. Any number past the last entry stands for none, so that the test for the
// end of a list is also the test of the index.
pub type Link = Int where 0 <= it <= no_link

const link_width = 10
pub const no_link = (1 << link_width) - 1

pub type Roots { bytes: [u8; 256 * link_width / 8] }

pub fn Roots.new() -> Roots {
  claim every hash: u8 { result.get(hash) == no_link }

  Roots { bytes: [0xff; 256 * link_width / 8] }
}

pub inline fn Roots.get(self, hash: u8) -> Link {
  start = link_width * Int(hash)
  Int(@bytes.load_le16(start / 8) >> (start % 8)) & no_link
}

pub inline fn Roots.set(edit self, hash: u8, link: Link) {
  claim every other: u8 {
    @get(other) == if other == hash { link } else { (old self).get(other) }
  }

  start = link_width * Int(hash)
  neighbors = @bytes.load_le16(start / 8) & ~(u16(no_link) << (start % 8))
  @bytes.store_le16(start / 8, neighbors | (u16(link) << (start % 8)))
}
