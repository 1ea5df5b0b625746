// Plans a write, and carries the plan out.
import ./catalog { Update, block_size, sectors_per_block }
import ./device { Device, sector_size }
import ./drive { Drive }
import ./edits { Edit, Image, Span }
import ./volume { Volume }

// A long write goes to the disk in pieces of this many sectors, which stay in the processor's
// cache.
const piece_sectors = 256

// Returns none if there aren't enough free blocks for all that the edit touches.
pub fn plan_redirect(state: Volume, change: Edit) -> Update? {
  from change

  span = change.span(block_size)
  position = span.first / sectors_per_block
  preferred = state.file(change.name).blocks.seamless_at(position)
  fresh = try state.catalog.space.find(span.count().ceil_div(sectors_per_block), preferred)
  Update { name: change.name, size: change.size, position, fresh }
}

pub fn redirect<D: Device>(edit state: Volume, edit drive: Drive<D>, change: Edit, update: Update) {
  span = change.span(block_size)
  image = read_image(state, edit drive, change, span)
  var buffer = List.filled(min(span.count(), piece_sectors) * sector_size, u8(0))
  for extent in update.extents(span.end) {
    for done in 0..extent.count by piece_sectors {
      edit piece = buffer[..min(extent.count - done, piece_sectors) * sector_size]
      image.copy_to(extent.in_file + done, edit piece)
      drive.write(extent.on_disk + done, piece)
    }
  }

  // The blocks have to be on the disk before anything there refers to them.
  drive.flush()
  state.commit(edit drive, :update(update))
}

fn read_image<D: Device>(state: Volume, edit drive: Drive<D>, change: Edit, span: Span) -> Image {
  from change

  file = state.file(change.name)
  Image.new(
    change,
    span,
    (first, edit into) => state.read_sectors(edit drive, file, first, edit into),
  )
}
