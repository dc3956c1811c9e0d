// Reads a connection's lines, and makes room in memory for each as it arrives.
//
// The listener's own `read_line` never gets to wait. It would grow a buffer that outlasts the line,
// and once half of the memory was in use, it would end clients that paused within a line.
import tasks
import server/listener { Connection, EndReason }
import ./memory
import ./protocol

// How long a client may be silent within a line.
const max_pause = 60s

// A piece that's smaller takes the next one too, or a slow sender's would mostly be overhead.
const min_piece_size = 512

const never_woken = tasks.Notify.new()

// Returns the next line, without its LF or CR LF.
pub fn read(edit connection: Connection) -> List<u8> fails EndReason {
  if connection.buffered_size() == 0 { _ = connection.peek(1) }
  var pieces = List<List<u8>>(), size = 0
  while not connection.buffered().has('\n') {
    size += connection.buffered_size()
    if size > protocol.max_line_size + "\r".size { fail :too_long }
    add_piece(edit pieces, connection.buffered())
    memory.drop_kept_shots()
    skip_and_wait(edit connection)
  }

  if pieces.is_empty() { return connection.read_line(protocol.max_line_size) }
  pieces.push(connection.read_until('\n', protocol.max_line_size))
  var line = joined(pieces)
  if line.ends_with("\r") { _ = line.pop() }
  if line.size > protocol.max_line_size { fail :too_long }
  line
}

fn add_piece(edit pieces: List<List<u8>>, bytes: [u8]) {
  if edit pieces.last() is some(piece) and piece.size < min_piece_size {
    piece.extend(bytes)
  } else {
    pieces.push(copy bytes)
  }
}

// `join` would grow its result in steps, and need twice its size for the last of them.
fn joined(pieces: [List<u8>]) -> List<u8> {
  var line = List<u8>()
  line.reserve(pieces.sum(piece => piece.size))
  for piece in pieces { line.extend(piece) }

  line
}

fn skip_and_wait(edit connection: Connection) fails EndReason {
  connection.skip(connection.buffered_size())
  if connection.wait_for_input_or(never_woken, max_pause, () => false) is :timed_out { fail :idle }
}
