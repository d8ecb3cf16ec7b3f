// The history file holds the differences of every step. It's only ever read backward, so each
// record is followed by its length, and then by a checksum of both.
import bytes { Bytes }
import io
import ./block { block_size }
import ./checksum { Damaged }
import ./difference { Difference }
import ./first_release { unstamped }
import ./head { Mark, Stamp }

pub type Record =
  // A step's first record, with the mark that undo goes back to, and the step's own stamp.
  | began_stamped(before: Mark, stamp: Stamp)
  | began(before: Mark)  // The same, as the first release wrote it.
  | overwrote(block: Size, difference: Difference)

Record is Bytes { is_saved = true }

const trailer_size = 4 + checksum.size
const max_record_size = 2 * block_size

pub type History { pub readonly file: io.File }

pub fn History.of(take file: io.File) -> History { History { file } }

// Writes the records in place of all that follows `start`, makes them durable, and returns where
// they end.
pub fn History.save(self, start: Size, records: [Record]) -> Size {
  claim before io.File.write_at(_, _, written) { spells_all(written, records, start) }
  claim before History.cut(_, size) { size == start }
  claim if succeeds { result >= start }
  claim if succeeds {
    any io.File.write_at(_, at, written) returned _ { at == start and at + written.size == result }
  }

  claim if succeeds {
    after io.File.write_at(_, _, _) returned _ { io.File.sync returned _ }
  }

  var out = List<u8>()
  for record in records { out.append(encode(record, start + out.size)) }

  if @file.size() > start { @cut(start) }
  @file.write_at(start, out) catch failure {
    @cut(start) catch _ {}  // This gives a full disk its room back.
    fail failure
  }

  @file.sync()
  start + out.size
}

pub fn History.cut(self, size: Size) {
  claim before io.File.resize(_, kept) { kept == size }
  claim if succeeds { io.File.resize returned _ }

  @file.resize(size)
}

// Whether `end` is where the record that was last read starts, or is `first` if none has been read.
pub spec fn is_next(end: Int, first: Int) -> Bool {
  (not History.record_before called and end == first)
    or (last History.record_before returned some((_, start)) and start == end)
}

// Returns the mark at which the step that ends here began. It reads all of that step's records, and
// fails if one is damaged, or if they are those of a step with another stamp.
pub fn History.step_start(self, step_end: Size, stamp: Stamp) -> Mark {
  // It's in the newest record that has one, so no step is skipped.
  claim if succeeds {
    last History.record_before returned some((record, _))
      and (record == :began_stamped(result, stamp)
        or (record == :began(result) and stamp == unstamped))
  }

  claim before History.record_before(_, end) {
    is_next(end, step_end)
      and not History.record_before returned some((:began_stamped(_, _), _))
      and not History.record_before returned some((:began(_), _))
  }

  var end = step_end
  loop {
    match first_release.stamped(@read_back(edit end)) {
      :overwrote(_, _) => {}
      :began_stamped(mark, found) if found == stamp => return mark
      else => fail Damaged { file: @file.name }
    }
  }
}

// Whether the step that was last read began at `mark`, or that is `first` if none has been read.
spec fn is_reached(mark: Mark, first: Mark) -> Bool {
  (not History.step_start called and mark == first) or last History.step_start returned mark
}

// Follows the steps back from `later`, and returns the mark at which the page had this many. It
// reads all their records, and fails unless each step is the one that the mark after it names.
pub fn History.earlier_mark(self, later: Mark, steps: Size) -> Mark {
  claim if succeeds {
    result.steps == min(steps, later.steps) and is_reached(result, later)
  }

  claim if succeeds { History.step_start.calls.size == later.steps - result.steps }
  claim before History.step_start(_, end, stamp) {
    (not History.step_start called and end == later.history_size and stamp == later.stamp)
      or (last History.step_start returned mark
        and end == mark.history_size
        and stamp == mark.stamp)
  }

  var mark = later
  while mark.steps > steps {
    start = @step_start(mark.history_size, mark.stamp)
    if start.steps != mark.steps - 1 { fail Damaged { file: @file.name } }
    mark = start
  }

  mark
}

// Returns the record that ends at `end`, and moves `end` back to its start.
pub fn History.read_back(self, edit end: Size) -> Record {
  (record, start) = @record_before(end) else fail Damaged { file: @file.name }
  end = start
  record
}

fn History.record_before(self, end: Size) -> (Record, Size)? {
  claim never uses files except [files.read]
  claim every contents: List<u8> {
    every record: Record {
      every start in 0..end {
        if succeeds
            and io.holds(@file.name, contents)
            and end <= contents.size
            and spells(contents[start..end], record, start) {
          result is some((found, at)) and found == record and at == start
        }
      }
    }
  }

  trailer = try @file.read_exact(try Size.of(end - trailer_size), trailer_size)
  length = Int(trailer.load_le32(0))
  if length > max_record_size { return none }

  start = try Size.of(end - trailer_size - length)
  (try decode(try @file.read_exact(start, length + trailer_size), start), start)
}

// Whether these bytes are the record, as it's saved at `start`.
spec fn spells(sealed: [u8], record: Record, start: Size) -> Bool {
  length = sealed.size - trailer_size
  0 <= length <= max_record_size
    and checksum.is_sealed(sealed, start)
    and bytes.spells(sealed[..length], record)
    and sealed.load_le32(length) == length
}

// Whether these bytes are all the records in order, so that each can be found from the end.
spec fn spells_all(saved: [u8], records: [Record], start: Size) -> Bool {
  record = records.last() else return saved.is_empty()
  if saved.size < trailer_size { return false }

  at = saved.size - trailer_size - little_endian(saved[saved.size - trailer_size..][..4])
  0 <= at
    and Size.of(start + at) is some(place)
    and spells(saved[at..], record, place)
    and spells_all(saved[..at], records[..records.size - 1], start)
}

fn encode(record: Record, start: Size) -> List<u8> {
  claim spells(result, record, start)

  var contents = bytes.encode(record)
  if contents.size > max_record_size { panic("a record holds at most one block") }
  contents.put_le32(u32(contents.size))
  checksum.seal(contents, start)
}

fn decode(sealed: [u8], start: Size) -> Record? {
  require sealed.size >= trailer_size
  claim if result is not none { checksum.is_sealed(sealed, start) }
  claim every record: Record {
    if spells(sealed, record, start) { result == record }
  }

  contents = try checksum.unseal(sealed, start)
  bytes.try_decode<Record>(contents[..sealed.size - trailer_size])
}
