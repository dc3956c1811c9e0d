// Reads a connection's lines, and makes room in memory for each as it arrives.
//
// The listener's own `read_line` never gets to wait. It would grow a buffer that outlasts the line,
// and once half of the memory was in use, it would end clients that paused within a line.
import tasks
import server/listener { Connection, EndReason }
import ./memory
import ./protocol

// How long a client may be silent within a line.
const max_pause = 60s

// A line of up to this size is read however short memory is, since it may be an announcement.
const short_line_size = 4 << 10

// A subscription's line fits in this, and so isn't refused for want of room for a large reading.
const moderate_line_size = 128 << 10

// A piece that's smaller takes the next one too, or a slow sender's would mostly be overhead.
const min_piece_size = 512

const never_woken = tasks.Notify.new()

// A line that there's no memory for is still read to its end, so that its sender gets the answer.
pub type Line = whole(List<u8>) | dropped(is_reading: Bool)

// Returns the next line, without its LF or CR LF.
pub fn read(edit connection: Connection) -> Line fails EndReason {
  if connection.buffered_size() == 0 { _ = connection.peek(1) }
  if connection.buffered().has('\n') { return :whole(connection.read_line(protocol.max_line_size)) }
  var line = PartialLine {}
  while not connection.buffered().has('\n') {
    line.add(connection.buffered())
    connection.skip(connection.buffered_size())
    event = connection.wait_for_input_or(never_woken, max_pause, () => false)
    if event is :timed_out { fail :idle }
  }

  line.add(connection.read_until('\n', protocol.max_line_size))
  line.finish()
}

type PartialLine {
  // They're frozen, or the runtime might reset this connection for holding them while it waited.
  pieces: List<Frozen<List<u8>>> = [],
  size: Int = 0,
  is_dropped: Bool = false,
  is_reading: Bool = false,  // only known once it's dropped
}

fn PartialLine.add(edit self, bytes: [u8]) fails EndReason {
  // Kept shots and large backlogs go before a line does.
  claim if @is_dropped and not old @is_dropped { last memory.make_room returned false }

  @size += bytes.size
  if @size > protocol.max_line_size + "\r".size { fail :too_long }
  if @is_dropped { return }
  if edit @pieces.last() is some(piece) and piece.size < min_piece_size {
    piece.edit_value(value => value.extend(bytes))
  } else {
    @pieces.push(Frozen.of(copy bytes))
  }

  need: memory.Need = if @size <= moderate_line_size { :moderate_line } else { :long_line }
  if memory.make_room(need) or @size <= short_line_size { return }
  @is_dropped = true
  @is_reading = protocol.is_reading(@pieces[0])
  @pieces = []
}

fn PartialLine.finish(self) -> Line fails EndReason {
  if @is_dropped { return :dropped(@is_reading) }

  // `join` would grow its result in steps, and need twice its size for the last of them.
  var line = List<u8>()
  line.reserve(@size)
  for piece in @pieces { line.extend(piece) }

  if line.ends_with("\r") { _ = line.pop() }
  if line.size > protocol.max_line_size { fail :too_long }
  :whole(line)
}
