// Decides whether an operation meets a view's records where they lie, or in a packed copy.

part of strided

// Packing a record of this many bytes takes about as long as giving it a batch of its own.
const large_record = 1024

type Access =
  // Every tile is packed.
  | packed
  // A tile is packed only if the records of a batch aren't side by side. A source in the
  // destination's buffer is also packed for a tile that's edited in place.
  | either
  // No tile is packed, so batches have to end wherever the records aren't side by side.
  | in_place

data JobAccess { to: Access, sources: List<Access> }

fn Job.access(self) -> JobAccess {
  // A fold edits a copy, or two cores might contend for one cache line on every pass.
  could_edit_in_place = @is_disjoint and @passes == 1
  var access = JobAccess { to: if could_edit_in_place { :either } else { :packed }, sources: [] }
  for source in @sources {
    size = source.view().record_size

    // To read the destination's buffer, the operation has to edit a copy, which goes out and back.
    forces_copy = could_edit_in_place and source is :within(_)
    least_size = max(large_record, if forces_copy { 2 * @to.record_size + 1 } else { 0 })
    if @repeats_large_records and size >= least_size {
      access.sources.push(:in_place)
      if forces_copy { access.to = :packed }
    } else {
      access.sources.push(:either)
    }
  }

  access
}

// A walk starts a tile for each batch, so reading in place only pays for larger records.
fn View.walk_access(self) -> Access {
  if @record_size >= 2 * large_record and @repeats_large_records() { :in_place } else { :either }
}

// Whether the records are large and may share bytes. Packing them could then cost far more than
// reading their whole buffer.
fn View.repeats_large_records(self) -> Bool {
  @record_size >= large_record and @may_overlap_itself()
}

// Where a source's tile was found.
type Loaded = left_out | in_place(SourceTile) | packed(Batches)

// A tile of a source, with the bytes that it's in.
data SourceTile { batches: Batches, bytes: [u8] }

// Finds a source's tile where it lies, which may be in the destination's `own` buffer, or packs it.
fn Cursor.load(self, source: Source?, own: [u8], edit scratch: List<u8>) -> Loaded {
  from source, own

  given = source else return :left_out
  @find_or_pack(given.view(), given.bytes(own), edit scratch)
}

// The same for an operation that's about to edit that buffer, so no tile can be left there.
fn Cursor.load_apart(self, source: Source?, own: [u8], edit scratch: List<u8>) -> Loaded {
  from source

  given = source else return :left_out
  match given {
    :from(view, bytes) => @find_or_pack(view, bytes, edit scratch)
    :within(view) => :packed(@pack(view, own, edit scratch))
  }
}

fn Cursor.find_or_pack(self, view: View, bytes: [u8], edit scratch: List<u8>) -> Loaded {
  from bytes

  if @batches(view) is some(batches) { return :in_place(SourceTile { batches, bytes }) }
  :packed(@pack(view, bytes, edit scratch))
}

inline fn Loaded.tile(take self, scratch: [u8]) -> SourceTile? {
  match take self {
    :left_out => none
    :in_place(tile) => tile
    :packed(batches) => SourceTile { batches, bytes: scratch }
  }
}
