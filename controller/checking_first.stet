import stitchpack { BookmarkError, Damaged, Decoder }
import ./checking { check }
import ./flash { Flash }
import ./machine { Stopped }
import ./taking_up { take_up }

pub fn check_or_forget(edit decoder: Decoder, stream: [u8], edit buffer: [u8], edit flash: Flash)
    fails Damaged {
  claim if fails { flash.slots == Flash {}.slots } else { flash == old flash }

  flash.forget_on_damage((edit _flash) => check(edit decoder, stream, edit buffer))
}

pub fn check_and_take_up(edit decoder: Decoder, stream: [u8], edit buffer: [u8], edit flash: Flash)
    fails BookmarkError | Damaged | Stopped {
  check_or_forget(edit decoder, stream, edit buffer, edit flash)
  take_up(edit decoder, stream, edit flash)
}
