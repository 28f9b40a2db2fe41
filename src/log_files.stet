// Reads a log in parts. All cores parse and measure them, and they're then joined up in order.
import cores
import io
import streams
import system
import ./logs { BadLine, Parser }
import ./passes { Pass, Recorder }

const piece_bytes = 1 << 18

type Source { reader: io.Reader, lines: streams.LineReader }

fn Source.next(edit self) -> List<u8>? {
  if @lines.next(() => @reader.next()) { @lines.take_line_with_ending() } else { none }
}

// A part's lines are numbered from 1, since it doesn't know how many came before it. That's also
// why it holds its first bad line, and doesn't fail with it.
type Part { recorder: Recorder, lines: Size, bad_line: BadLine? = none }

fn read_piece(take text: List<u8>, jolt_threshold: u16) -> Part {
  if not text.ends_with("\n") { text.push('\n') }
  var parser = Parser(), recorder = Recorder(jolt_threshold)
  _ = parser.parse(text, (row, readings) => recorder.add(row, readings)) catch bad_line {
    return Part { recorder, lines: parser.lines(), bad_line }
  }

  Part { recorder, lines: parser.lines() }
}

fn Part.append(edit self, take next: Part) {
  if next.bad_line is some(bad) { fail BadLine { ..bad, line: @lines + bad.line } }
  @recorder.append(take next.recorder, @lines)
  @lines += next.lines
}

pub fn read_passes(take reader: io.Reader, jolt_threshold: u16) -> List<Pass> {
  logs.check_header(reader.read_line() else [])
  (whole, _) = cores.fold_stream(
    Source { reader, lines: streams.LineReader.new_batching(system.no_limit, piece_bytes) },
    Source.next,
    :in_order,
    Part { recorder: Recorder(jolt_threshold), lines: 1 },
    (take text) => read_piece(text, jolt_threshold),
    (edit whole, take part) => whole.append(part),
  )

  whole.recorder.finish()
}
