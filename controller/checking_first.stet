import stitchpack { BookmarkError, Damaged }
import ./checking { check }
import ./flash { Flash }
import ./machine { Stopped }
import ./taking_up { take_up }

export fn check_or_forget(stream: [u8], edit buffer: [u8], edit flash: Flash) fails Damaged {
  claim if fails { flash.slots == Flash {}.slots } else { flash == old flash }

  check(stream, edit buffer) catch damage {
    flash.forget()
    fail damage
  }
}

export fn check_and_take_up(stream: [u8], edit buffer: [u8], edit flash: Flash)
    fails BookmarkError | Damaged | Stopped {
  check_or_forget(stream, edit buffer, edit flash)
  take_up(stream, edit flash)
}
