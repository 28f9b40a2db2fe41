// Reads a log in pieces, which all cores parse. Only its passes and a few pieces stay in memory.
import cores
import io
import streams
import system
import ./logs
import ./passes { Pass, Recorder }

const piece_bytes = 1 << 18

type Piece { text: List<u8>, first_line: Size }
type Source { reader: io.Reader, lines: streams.LineReader }

fn Source.next(edit self) -> Piece? {
  first_line = @lines.number + 2  // The header was read before `lines` began to count.
  if not @lines.next(() => @reader.next()) { return none }
  Piece { text: @lines.take_line_with_ending(), first_line }
}

pub fn read_passes(take reader: io.Reader, jolt_threshold: u16) -> List<Pass> {
  logs.check_header(reader.read_line() else [])
  (recorder, _) = cores.fold_stream(
    Source { reader, lines: streams.LineReader.new_batching(system.no_limit, piece_bytes) },
    Source.next,
    :in_order,
    Recorder(jolt_threshold),
    piece => logs.parse_batch(piece.text, piece.first_line),
    (edit recorder, take batch) => recorder.add_batch(batch),
  )

  recorder.finish()
}
