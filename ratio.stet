// Judges when the compression ratio has slipped, so that the dictionary should start afresh.
// That's when a window is below the average or saves nothing, or the dictionary is too old.
//
// It counts phrases, and never pieces of input, so its verdicts don't depend on how the input is
// cut. The decoder just obeys the reset code, so this rule can change without breaking old streams.

import ./format { code_width, max_entries, max_length }
import ./model/packing { Tally }

// The ratio is judged after each window of this many phrases, once the dictionary is full.
const window = 32
const first_window_start = max_entries / window * window

// A dictionary that was mostly learned from rough stitches gives a poor but steady ratio on smooth
// ones that follow. No window would fall below its average, so no dictionary is kept for more
// phrases than this.
const max_age = 4096

type PhraseCount = u16 where it <= max_age
type ByteCount = u32 where it <= max_age * max_length

// It's all counted since the last reset.
pub type RatioWatch { phrases: PhraseCount = 0, bytes: ByteCount = 0, window_bytes: ByteCount = 0 }
  // So no stream is long enough to overflow a count.
  claim @phrases < max_age
  claim @bytes + @window_bytes <= @phrases * max_length

// Whether it would have the model's tally once it had counted this many more phrases and bytes.
pub spec fn RatioWatch.is_behind(self, tally: Tally, phrases: Int, bytes: Int) -> Bool {
  is_window_empty = @phrases % window == 0 and phrases == 0
  tally.phrases == @phrases + phrases
    and tally.bytes == @bytes + @window_bytes + bytes
    and (@phrases < first_window_start
      or @window_bytes + bytes == if is_window_empty { 0 } else { tally.recent })
}

pub fn RatioWatch.new() -> RatioWatch {
  claim result.is_behind(Tally {}, 0, 0)

  RatioWatch {}
}

// Returns a new watch that has counted one phrase, of one byte. That's far too soon for a verdict.
pub fn RatioWatch.after_one_byte() -> RatioWatch {
  claim result.is_behind(Tally {}.after_phrase(1), 0, 0)

  RatioWatch { phrases: 1, window_bytes: 1 }
}

// Returns how many phrases can be counted at once. Those before the first window that's judged are
// all counted as one window.
pub fn RatioWatch.phrases_until_verdict(self) -> Int {
  phrases = Int(@phrases)
  max(phrases / window * window + window, first_window_start) - phrases
}

// Leaving the count until then misses no verdict.
pub proof fn can_count_later(
  watch: RatioWatch,
  tally: Tally,
  phrases: Int,
  bytes: Int,
  length: Int,
) {
  require 0 <= phrases < watch.phrases_until_verdict(), watch.is_behind(tally, phrases, bytes)
  claim watch.is_behind(tally.after_phrase(length), phrases + 1, bytes + length)
  claim phrases + 1 == watch.phrases_until_verdict()
    or not tally.after_phrase(length).is_reset_due()
}

// Counts phrases that were written, and the bytes that they covered. Returns true, and starts
// counting again, if it's time to reset.
pub fn RatioWatch.should_reset_after(edit self, phrases: Int, bytes: Int) -> Bool {
  proved require 0 <= phrases <= @phrases_until_verdict(), 0 <= bytes <= phrases * max_length
  claim every tally: Tally {
    if (old self).is_behind(tally, phrases, bytes) {
      result == (phrases > 0 and tally.is_reset_due())
        and @is_behind(if result { Tally {} } else { tally }, 0, 0)
    }
  }

  is_window_over = phrases == @phrases_until_verdict()
  @phrases += u16(phrases)
  @window_bytes += u32(bytes)
  if not is_window_over { return false }

  recent = replace(edit @window_bytes, 0)
  @bytes += recent
  if @phrases < max_entries { return false }
  if not (is_below_average(recent, @bytes, @phrases / window)
      or saves_nothing(recent)
      or @phrases == max_age) {
    return false
  }

  self = RatioWatch()
  true
}

// Whether a window's bytes are below 7/8 of the average window's. That average includes the time
// spent learning, so it's about what a fresh start would give.
fn is_below_average(recent: ByteCount, total: ByteCount, windows: Int) -> Bool {
  require 0 <= windows <= max_age / window

  8 * Int(recent) * windows < 7 * Int(total)
}

// A dictionary that was learned from noise stays at its average, but is worth nothing.
fn saves_nothing(recent: ByteCount) -> Bool { 8 * Int(recent) <= window * code_width(max_entries) }
