// Takes rows through a run of levels as they arrive, and writes each level to its place.
//
// A level's rows are pooled straight into its output buffer, and the next level reads them from
// there. So only a few rows of each are ever in memory, and they stay in the core's cache.
import ./draft { Draft }
import ./layout { Place }
import ./level { Level }
import ./shape { Shape }

const max_block_halvings = 4

// One level's latest rows. `buffer[..filled]` belongs at offset `at` of the file, and the next
// level has taken the rows in `buffer[..taken]`.
type Stage {
  place: Place,
  block_size: BlockSize,
  at: Size,
  buffer: List<u8> = [],
  taken: Size = 0,
  filled: Size = 0,
  time: Duration = 0s,
}

pub type Cascade { stages: List<Stage> }
pub type BlockSize = Size where it > 0

// What's left of a cascade: the time that it spent on each level, and its last level's rows.
pub data Outcome { times: List<Duration>, coarsest: List<u8> }

// Starts on the rows above row `top` of the raster. Until the last, every write ends at a multiple
// of its level's block size. That's `block_size` for the first level, and halves with each one
// after, since those have less to write and so less to gain from a large buffer.
pub fn Cascade.new(places: [Place], top: Size, block_size: BlockSize) -> Cascade {
  require not places.is_empty()

  Cascade {
    stages: List.filled_by(places.size, index => Stage {
      place: places[index],
      block_size: max(block_size >> min(index, max_block_halvings), 1),
      at: places[index].row_start(top >> places[index].number),
    }),
  }
}

// Takes the next rows of the level below the first place.
pub fn Cascade.add(edit self, children: Level, out: Draft) {
  require children.shape.height % 2 == 0

  @pool(children, is_last: false)
  for edit stage in @stages { stage.write_whole_blocks(out) }
}

// Takes the last rows, of which there may be an odd number.
pub fn Cascade.finish(take self, children: Level, out: Draft) -> Outcome {
  @pool(children, is_last: true)
  for stage in @stages { out.write_at(stage.at, stage.buffer[..stage.filled]) }

  // Nothing takes the last level's rows, so they're all still in its buffer.
  last = @stages[@stages.size - 1]
  Outcome { times: @stages.map(stage => stage.time), coarsest: copy last.buffer[..last.filled] }
}

fn Cascade.pool(edit self, children: Level, is_last: Bool) {
  @stages[0].add_parents_of(children)
  for index in 1..@stages.size {
    pass_up(edit @stages[index - 1], edit @stages[index], is_last)
  }
}

// An odd row waits for the one below it, unless there will be none.
fn pass_up(edit finer: Stage, edit coarser: Stage, is_last: Bool) {
  waiting = (finer.filled - finer.taken) / finer.place.row_size()
  height = if is_last { waiting } else { waiting - waiting % 2 }
  if height == 0 { return }
  end = finer.taken + height * finer.place.row_size()
  coarser.add_parents_of(Level {
    shape: Shape { width: finer.place.shape.width, height },
    kind: layout.counts_of(finer.place.number),
    bytes: finer.buffer[finer.taken..end],
  })

  finer.taken = end
}

fn Stage.add_parents_of(edit self, children: Level) {
  start = Clock.monotonic()
  size = children.shape.halved().height * @place.row_size()

  // At most a block and an odd row are ever left over, and a list that doubled would waste memory.
  if @buffer.is_empty() { @buffer.reserve(@block_size + @place.row_size() + size) }
  end = @filled + size
  @buffer.grow_to(end, 0)
  children.halve(layout.counts_of(@place.number), edit @buffer[@filled..end])
  @filled = end
  @time += Clock.monotonic() - start
}

// Writes the blocks that the next level is done with, and moves the rest to the front.
fn Stage.write_whole_blocks(edit self, out: Draft) {
  size = @taken - (@at + @taken) % @block_size
  if size <= 0 { return }
  out.write_at(@at, @buffer[..size])
  @buffer.copy_items(size, 0, @filled - size)
  (@at, @taken, @filled) = (@at + size, @taken - size, @filled - size)
}
