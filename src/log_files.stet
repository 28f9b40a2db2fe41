// Reads logs in parts. All cores read, parse and measure those, and they're joined up in order.
import cores
import io
import streams
import system
import ./logs { BadLine, Parser, entries_in, text_of }
import ./passes { Pass, Recorder }
import ./vector_readings

// Only the threshold changes any answer. The sizes are in bytes.
pub data Options {
  jolt_threshold: u16,
  part_size: Size = 1 << 26,       // of a file
  last_part_size: Size = 1 << 22,  // of one of the last few, so that the cores all finish together
  piece_size: Size = 1 << 18,      // of a pipe, whose parts have to wait in memory
  read_size: Size = 1 << 17,       // small enough to be parsed while it's still in the cache
}

// `log` is a position in the list of logs.
pub data BadLog { log: Size, bad_line: BadLine }

// Calls `add` with each log's position and passes, in order. A path of none is standard input.
pub fn fold<S: Owned>(
  paths: [Path?],
  options: Options,
  take initial: S,
  add: concurrent fn(edit S, Size, List<Pass>),
) -> S {
  ((state, _), _) = cores.fold_stream(
    Source {},
    (edit source) => source.next(paths, options),
    :in_order,
    (initial, Joiner(0, options)),
    (take job) => job.run(options),
    (edit joined, take found) => {
      if take found is some(part) { return joined.1.append(part) }
      log = joined.1.log
      add(edit joined.0, log, replace(edit joined.1, Joiner(log + 1, options)).finish())
    },
  )

  state
}

// A span or a piece has only whole lines.
type Job = span(io.File, from: Size, to: Size) | piece(List<u8>) | end_of_log

type Source { opened: Size = 0, open: OpenLog? = none }

fn Source.next(edit self, paths: [Path?], options: Options) -> Job? {
  if @open is none {
    path = try paths.get(@opened)
    @open = OpenLog(path, options) catch BadLine(bad_line) {
      fail BadLog { log: @opened, bad_line }
    }

    @opened += 1
  }

  is_near_end = paths.size - @opened < cores.count()
  part_size = if is_near_end { options.last_part_size } else { options.part_size }
  if edit @open is some(log) and log.next(part_size) is some(job) { return job }
  @open = none
  :end_of_log
}

// A regular file is cut into spans, which the cores read for themselves. Anything else has to be
// read here, a piece at a time.
type OpenLog {
  reader: io.Reader,
  pieces: streams.LineReader,
  origin: (Path, system.Stat)?,
  blank_lines: List<u8>,  // from above the header, which are passed on so that they're counted
}

fn OpenLog.new(path: Path?, options: Options) -> OpenLog {
  var origin: (Path, system.Stat)? = none
  var reader = if path is some(name) {
    file = io.open(name)
    origin = (name, file.stat())
    file.into_reader()
  } else {
    io.stdin()
  }

  var header = reader.read_line(), blank_lines = List<u8>()
  while header is some(line) and line.trim().is_empty() {
    blank_lines.push('\n')
    header = reader.read_line()
  }

  logs.check_header(header else [], 1 + blank_lines.size)
  pieces = streams.LineReader.new_batching(system.no_limit, options.piece_size)
  OpenLog { reader, pieces, origin, blank_lines }
}

fn OpenLog.next(edit self, part_size: Size) -> Job? {
  if not @blank_lines.is_empty() { return :piece(replace(edit @blank_lines, [])) }
  if @reader.size() is some(size) and @reopen() is some(file) {
    from = @reader.position()
    if from >= size { return none }
    _ = @reader.seek(min(from + part_size, size))
    skip_line(edit @reader)
    return :span(file, from, @reader.position())
  }

  @origin = none
  has_more = @pieces.next(() => @reader.next()) catch streams.LineTooLong(_) {
    panic("lines have no limit")
  }

  if has_more { :piece(@pieces.take_line_with_ending()) } else { none }
}

fn skip_line(edit reader: io.Reader) {
  while reader.fill(1) > 0 {
    if reader.buffered().find('\n') is some(end) { return reader.skip(end + 1) }
    reader.skip(reader.buffered().size)
  }
}

// Cores can't share an open file, so each span has its own. This returns none if the log has been
// moved since it was opened, and the rest is then read in pieces.
fn OpenLog.reopen(self) -> io.File? {
  (path, stat) = try @origin
  file = io.open(path) catch _ { return none }
  if file.stat().is_same_file(stat) { file } else { none }
}

// A part's lines are numbered from 1, since it doesn't know how many came before it. That's also
// why it holds its first bad line, and doesn't fail with it.
type Part {
  recorder: Recorder,
  line_count: Size,
  bad_line: BadLine?,
  lines: ProofOnly<List<List<u8>>>,
}
  claim @line_count == @lines.size
  claim if @bad_line is some(bad) {
    bad.line == @lines.size and logs.end_badly(@lines)
  } else {
    logs.are_good(@lines) and identical(@recorder.rows, entries_in(@lines, 0))
  }

// Returns none at the end of a log.
fn Job.run(take self, options: Options) -> Part? {
  var parser = Parser()
  var recorder = Recorder(options.jolt_threshold)
  var bad_line: BadLine? = none
  {
    match take self {
      :span(file, from, to) => read_span(file, from, to, options, edit parser, edit recorder)
      :piece(text) => read_last_lines(text, edit parser, edit recorder)
      :end_of_log => return none
    }
  } catch BadLine(bad) {
    bad_line = bad
  }

  Part { recorder, line_count: parser.row.line, bad_line, lines: parser.lines }
}

// The system copies a sixth faster to a place that's aligned as the place in the file is. The
// scanner likes that too, and a window's margin before the first line.
const alignment = vector_readings.window_size

// Room for a line this long saves the buffer from doubling. A longer one still makes it grow.
const line_room = 1 << 13

fn read_span(
  file: io.File,
  from: Size,
  to: Size,
  options: Options,
  edit parser: Parser,
  edit recorder: Recorder,
) {
  proved require recorder.has_recorded(parser)

  // The parser gets each byte of the span once and in order, if nothing changes the file meanwhile.
  claim never uses files except [files.read]
  claim every contents: List<u8> {
    if succeeds and from < to and io.holds(file.name, contents) {
      to <= contents.size and has_read(parser, old parser, contents[from..to])
    }
  }

  claim if succeeds { recorder.has_recorded(parser) }
  claim if fails BadLine(bad) {
    bad.line == parser.lines.size and logs.end_badly(parser.lines)
  }

  // The buffer has `waiting` bytes of an unfinished line, at `start`.
  var buffer = List<u8>(), start = 0, waiting = 0, at = from
  buffer.reserve_exact(min(options.read_size, to - from) + line_room)
  while at < to {
    invariant from <= at <= max(from, to)
      and 0 <= start
      and 0 <= waiting
      and start + waiting <= buffer.size
    invariant every contents: List<u8> {
      if io.holds(file.name, contents) {
        (at == from or at <= contents.size)
          and text_of(parser.lines) + buffer[start..start + waiting]
            == text_of(old parser.lines) + if at == from { [] } else { contents[from..at] }
      }
    }

    // A long line is read in doubling steps, so that it isn't searched again and again.
    size = min((at + waiting + options.read_size).round_down(options.read_size), to) - at
    aligned = alignment + (at - waiting) % alignment
    buffer.grow_to(aligned + waiting + size, 0)
    buffer.copy_items(start, aligned, waiting)
    edit text = buffer[..aligned + waiting + size]
    if file.read_at(at, edit text[aligned + waiting..]) < size { fail file.error(:busy) }

    start = recorder.record(text, aligned, edit parser)
    (waiting, at) = (text.size - start, at + size)
  }

  read_last_lines(buffer[start..start + waiting], edit parser, edit recorder)
}

// The last line of a log needn't end with a line break.
fn read_last_lines(text: [u8], edit parser: Parser, edit recorder: Recorder) {
  proved require recorder.has_recorded(parser)
  claim if succeeds {
    recorder.has_recorded(parser) and has_read(parser, old parser, text)
  }

  claim if fails bad {
    bad.line == parser.lines.size and logs.end_badly(parser.lines)
  }

  rest = text[recorder.record(text, 0, edit parser)..]
  if not rest.is_empty() { _ = recorder.record(concat([rest, "\n"]), 0, edit parser) }
}

spec fn has_read(parser: Parser, before: Parser, text: [u8]) -> Bool {
  all = text_of(before.lines) + text
  text_of(parser.lines) == all or text_of(parser.lines) == all + ['\n']
}

// The parts of one log so far. The count of lines includes the header.
type Joiner {
  log: Size,
  recorder: Recorder,
  line_count: Size = 1,
  lines: ProofOnly<List<List<u8>>> = proof_only([]),
}
  claim @line_count == 1 + @lines.size and logs.are_good(@lines)
  claim identical(@recorder.rows, entries_in(@lines, 1))

fn Joiner.new(log: Size, options: Options) -> Joiner {
  Joiner { log, recorder: Recorder(options.jolt_threshold) }
}

fn Joiner.append(edit self, take part: Part) {
  spec lines = old @lines + old part.lines
  claim if succeeds { @lines == lines }

  // A log is only refused for its first bad line, and with that line's number.
  claim if fails bad {
    logs.end_badly(lines) and bad.bad_line.line == 1 + lines.size and bad.log == @log
  }

  if part.bad_line is some(bad) {
    fail BadLog { log: @log, bad_line: BadLine { ..bad, line: @line_count + bad.line } }
  }

  proof passes.lines_join(@lines, part.lines, 1)
  @lines = proof_only(@lines + part.lines)
  @recorder.append(take part.recorder, @line_count)
  @line_count += part.line_count
}

fn Joiner.finish(take self) -> List<Pass> {
  // A log's passes are exactly those that its moving rows and its stops make.
  claim passes.are_passes_of(result, entries_in(@lines, 1), @recorder.jolt_threshold)

  @recorder.finish()
}
