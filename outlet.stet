// Hands bytes to a caller's closure, and remembers if it failed.
//
// Those bytes are then lost, and what follows them could well pass for a whole stream or design. So
// an encoder or a decoder can't be allowed to go on.

pub type Outlet { pub readonly has_failed: Bool }

pub fn Outlet.new() -> Outlet { Outlet { has_failed: false } }

pub inline fn Outlet.pass<E>(edit self, bytes: [u8], send: fn([u8]) fails E) fails E {
  @has_failed = true
  send(bytes)
  @has_failed = false
}

pub fn Outlet.panic_if_failed(self) {
  if @has_failed {
    panic("a stream can't be continued after its `send` has failed")
  }
}
