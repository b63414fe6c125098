// Takes rows through a run of levels as they arrive, and writes each level to its place.
//
// A level's rows are pooled straight into its output buffer, and the next level reads them from
// there. So only a few rows of each are ever in memory, and they stay in the core's cache.
import ./draft { Draft }
import ./layout { Place }
import ./level { Level }
import ./proofs/counts { can_halve, can_halve_bytes }
import ./shape { Shape }

const max_block_halvings = 4

// One level's latest rows. `buffer[..filled]` belongs at offset `at` of the file, and the next
// level has taken the rows in `buffer[..taken]`.
type Stage {
  place: Place,
  block_size: BlockSize,
  at: Size,
  buffer: List<u8> = [],
  taken: Size = 0,
  filled: Size = 0,
  time: Duration = 0s,
}
  claim @place.number >= 1 and @taken <= @filled <= @buffer.size
  claim can_halve_bytes(@buffer[@taken..@filled], @place.shape.width, @place.number)

pub type Cascade { stages: List<Stage> }
  claim @stages.size > 0
    and every i in 1..@stages.size { @stages[i - 1].place.is_below(@stages[i].place) }

pub type BlockSize = Size where it > 0

// What's left of a cascade: the time that it spent on each level, and its last level's rows.
pub data Outcome { times: List<Duration>, coarsest: List<u8> }

// Starts on the rows above row `top` of the raster. Until the last, every write ends at a multiple
// of its level's block size. That's `block_size` for the first level, and halves with each one
// after, since those have less to write and so less to gain from a large buffer.
pub fn Cascade.new(places: [Place], top: Size, block_size: BlockSize) -> Cascade {
  require not places.is_empty()
  proved require layout.are_stacked(places)
  claim result.first_place() == places[0]

  Cascade {
    stages: List.filled_by(places.size, index => Stage {
      place: places[index],
      block_size: max(block_size >> min(index, max_block_halvings), 1),
      at: places[index].row_start(top >> places[index].number),
    }),
  }
}

pub spec fn Cascade.first_place(self) -> Place { @stages[0].place }

// Whether these can be the children of rows in this place.
spec fn are_children(children: Level, place: Place) -> Bool {
  can_halve(children, place.number - 1) and children.shape.halved().width == place.shape.width
}

pub spec fn Cascade.can_take(self, children: Level) -> Bool {
  are_children(children, @first_place())
}

// Takes the next rows of the level below the first place.
pub fn Cascade.add(edit self, children: Level, out: Draft) {
  require children.shape.height % 2 == 0
  proved require @can_take(children)
  claim @first_place() == (old self).first_place()

  @pool(children, is_last: false)
  for edit stage in @stages { stage.write_whole_blocks(out) }
}

// Takes the last rows, of which there may be an odd number.
pub fn Cascade.finish(take self, children: Level, out: Draft) -> Outcome {
  proved require @can_take(children)

  @pool(children, is_last: true)
  for stage in @stages { out.write_at(stage.at, stage.buffer[..stage.filled]) }

  // Nothing takes the last level's rows, so they're all still in its buffer.
  last = @stages[@stages.size - 1]
  Outcome { times: @stages.map(stage => stage.time), coarsest: copy last.buffer[..last.filled] }
}

fn Cascade.pool(edit self, children: Level, is_last: Bool) {
  proved require @can_take(children)
  claim @first_place() == (old self).first_place()

  @stages[0].add_parents_of(children)
  for index in 1..@stages.size {
    pass_up(edit @stages[index - 1], edit @stages[index], is_last)
  }
}

// An odd row waits for the one below it, unless there will be none.
fn pass_up(edit finer: Stage, edit coarser: Stage, is_last: Bool) {
  proved require finer.place.is_below(coarser.place)
  claim finer.place == old finer.place and coarser.place == old coarser.place

  waiting = (finer.filled - finer.taken) / finer.place.row_size()
  height = if is_last { waiting } else { waiting - waiting % 2 }
  if height == 0 { return }
  end = finer.taken + height * finer.place.row_size()
  children = Level {
    shape: Shape { width: finer.place.shape.width, height },
    kind: layout.counts_of(finer.place.number),
    bytes: finer.buffer[finer.taken..end],
  }

  proof {
    rows = finer.buffer[finer.taken..finer.filled]
    counts.rows_split(rows, height, finer.place.shape.width, finer.place.number)
    prove rows[..end - finer.taken] == children.bytes
    prove rows[end - finer.taken..] == finer.buffer[end..finer.filled]
    counts.bytes_are_rows(children, finer.place.number)
  }

  coarser.add_parents_of(children)
  finer.taken = end
}

fn Stage.add_parents_of(edit self, children: Level) {
  proved require are_children(children, @place)
  claim @place == old @place

  spec waiting = @buffer[@taken..@filled]
  start = Clock.monotonic()
  size = children.shape.halved().height * @place.row_size()

  // At most a block and an odd row are ever left over, and a list that doubled would waste memory.
  if @buffer.is_empty() { @buffer.reserve(@block_size + @place.row_size() + size) }
  end = @filled + size
  @buffer.grow_to(end, 0)
  children.halve(layout.counts_of(@place.number), edit @buffer[@filled..end])
  proof {
    counts.parents_are_added(children, waiting, @buffer[@filled..end], @place.number)
    prove @buffer[@taken..end] == waiting + @buffer[@filled..end]
  }

  @filled = end
  @time += Clock.monotonic() - start
}

// Writes the blocks that the next level is done with, and moves the rest to the front.
fn Stage.write_whole_blocks(edit self, out: Draft) {
  claim @place == old @place

  spec waiting = @buffer[@taken..@filled]
  size = @taken - (@at + @taken) % @block_size
  if size <= 0 { return }
  out.write_at(@at, @buffer[..size])
  @buffer.copy_items(size, 0, @filled - size)
  (@at, @taken, @filled) = (@at + size, @taken - size, @filled - size)
  prove @buffer[@taken..@filled] == waiting
}
