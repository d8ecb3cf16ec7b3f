// A queue of the changes that want a page. The page's lock serves its waiters in no order, so
// without this, readers that kept overlapping would never let a change in.
//
// A place in the queue is a lock on one byte of a file, which lasts until the change closes that
// file or dies. Nothing is written. Readers only look, so they can't keep a change from joining.
import io
import tasks

// After this, a reader goes ahead. The change may be waiting for an export whose output won't be
// read until ours has been.
pub const max_wait = 5s

const places = 1 << 61

type Place = Int where 0 <= it <= places

// Two changes that come at the same moment may share a place.
pub fn join(queue: io.File) {
  if Disk.lock(queue.handle, end_of(queue), 1, :shared) is :failed(reason) {
    fail queue.error(reason)
  }
}

// Waits for the changes that are in the queue now, and not for those that join behind them.
pub fn give_way(queue: io.File, deadline: MonotonicTime) {
  end = end_of(queue)
  while is_any_taken(queue, 0, end) and Clock.monotonic() < deadline {
    if tasks.sleep(5ms) is not :woke { fail queue.error(:canceled) }
  }
}

// Returns the place after the last that is taken.
fn end_of(queue: io.File) -> Place {
  if not is_any_taken(queue, 0, places) { return 0 }

  var low: Place = 0, high: Place = places
  while high - low > 1 {
    middle = (low + high) / 2
    if is_any_taken(queue, middle, high) { low = middle } else { high = middle }
  }

  high
}

fn is_any_taken(queue: io.File, start: Place, end: Place) -> Bool {
  if start >= end { return false }

  match Disk.is_locked(queue.handle, start, end - start) {
    :locked => true
    :unlocked => false
    :failed(reason) => fail queue.error(reason)
  }
}
