// Finds the changes of color for an encoder that marks them, and starts afresh at each.
//
// A piece may end between a command's two bytes. So the first is packed like any other byte, and is
// taken back out of its phrase if the second makes it a change of color.

part of encoder

// Where the next byte falls in its step, if colors are marked.
type Place = unmarked | first_byte | second_byte | in_command

// A run may stop long before the next command, so this keeps a search from wasting much.
const search_size = 512

// Returns how much of the input one run may take. A byte that could start a command is a run by
// itself.
inline fn Place.run_size(self, input: [u8]) -> Size {
  require input.size > 0

  if self is :unmarked { return input.size }
  max(input.first_items(search_size).find_or_end(command_mark), 1)
}

inline fn Place.after(self, run: [u8]) -> Place {
  require run.size > 0

  if self is :unmarked { return self }
  if self is :first_byte and run[0] == command_mark { return :in_command }
  if (self is :first_byte) == (run.size % 2 == 0) { :first_byte } else { :second_byte }
}

// Takes the second byte of a change of color.
inline fn CodeEncoder.change_color(edit self) {
  require not @writer.is_full()
  proved require @stage is :matching, @place is :in_command
  claim @received == old @received + [3]

  proof takes_change(@received)

  // If the step's first byte began a phrase, the one before it has already been written.
  var entries = @trie.count
  if @length > 1 {
    entries = @writer.write_last_phrase(@earlier_phrase, entries)
  }

  // With no entries, this is the design's start or the ratio has just slipped.
  if entries > 0 { @writer.write(reset_code, code_width(entries)) }

  // The step's first byte is the first phrase of a new dictionary.
  @trie.clear()
  @trie.add_first(command_mark, next_color_byte, @trie.is_rough)
  @writer.write(command_mark, code_width(0))
  @watch = RatioWatch.after_one_byte()
  (@phrase, @length, @place) = (next_color_byte, 1, :first_byte)
  @received = proof_only(@received + [3])
}
