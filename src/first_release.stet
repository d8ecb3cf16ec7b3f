// How a page that the first release wrote differs. Such a page still opens, recovers and undoes,
// and all the code that allows for it goes through this module.
//
// - Its marks and steps have no stamps, and read as `unstamped`. So nothing tells its files from
//   those of another such page or moment.
// - Each step in its history starts with `:began`, and not `:began_stamped`.
// - Its tiles have no label, where a new page's begin with one. Its next step adds the label after
//   the blocks that it has then, so that none of them moves, and `Mark.label_place` says where.
// - Going back past that step cuts the label off again, with the blocks that were added. The mark
//   that it goes back to doesn't say where the label is meanwhile, so recovery takes that from the
//   mark at which the newest step began.
import io
import ./head { Mark, Stamp }
import ./history { Record }
import ./label

pub const unstamped: Stamp = 0

pub fn wrote(mark: Mark) -> Bool { mark.stamp == unstamped }

// Returns the record in the form that this release writes.
pub fn stamped(take record: Record) -> Record {
  if record is :began(mark) { :began_stamped(mark, unstamped) } else { record }
}

// How many blocks the label takes at this mark.
pub fn label_blocks(mark: Mark) -> Size { Int(mark.label_place is not none) }

// If there is no label yet, this is where the next step will put it.
pub fn blocks_before_label(mark: Mark) -> Size { mark.label_place else mark.block_count }

// With no stamp to go by, only blocks that the mark doesn't know of show a later step.
pub fn has_later_step(mark: Mark, tiles_size: Size) -> Bool { tiles_size > mark.tiles_end() }

// Going back gives such tiles no label, since that could need free space.
pub fn is_unlabeled(tiles: io.File, label_start: Int) -> Bool {
  label.read(tiles, label_start) == label.missing
}
