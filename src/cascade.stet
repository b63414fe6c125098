// Takes rows through a run of levels as they arrive, and writes each level to its place.
//
// A level's rows are pooled straight into its output buffer, and the next level reads them from
// there. So only a few rows of each are ever in memory, and they stay in the core's cache.
part proofs/stages

import ./core_clock
import ./draft { Draft, times_written }
import ./layout { Place }
import ./level { Level }
import ./proofs/counts { can_halve, can_halve_bytes }
import ./proofs/tiling { in_range, in_ranges, offsets_after, rows_above }
import ./shape { Shape }

const max_block_halvings = 4

// One level's latest rows. `buffer[..filled]` belongs at offset `at` of the file, and the next
// level has taken the rows in `buffer[..taken]`. The proofs count those from the level's top.
type Stage {
  place: Place,
  block_size: BlockSize,
  at: Size,
  buffer: List<u8> = [],
  taken: Size = 0,
  filled: Size = 0,
  time: Duration = 0s,
  rows_taken: ProofOnly<Int>,
  rows_filled: ProofOnly<Int>,
}
  claim 0 <= @rows_taken <= @rows_filled
  claim @at + @taken == @place.offset_of(@rows_taken)
  claim @at + @filled == @place.offset_of(@rows_filled)
  claim @taken <= @filled <= @buffer.size
  claim can_halve_bytes(@buffer[@taken..@filled], @place.shape.width, @place.number)

pub type Cascade { stages: List<Stage> }
  claim are_in_step(@stages)

pub type BlockSize = Size where it > 0

// What's left of a cascade: the time that it spent on each level, and its last level's rows.
pub data Outcome { times: List<Duration>, coarsest: List<u8> }

// Starts on the rows beneath row `top` of the last place. Until the last, every write ends at a
// multiple of its level's block size. That's `block_size` for the first level, and halves with each
// one after, since those have less to write and so less to gain from a large buffer.
pub fn Cascade.new(places: [Place], top: Size, block_size: BlockSize) -> Cascade {
  require not places.is_empty()
  proved require layout.are_stacked(places)
  claim result.places() == places and result.rows_taken() == top << places.size
  claim result.offsets() == offsets_after(places, top << places.size)

  prove every i in 0..places.size {
    rows_above(top << places.size, i + 1) == top << (places.size - 1 - i)
  }

  Cascade {
    stages: List.filled_by(places.size, index => {
      size = max(block_size >> min(index, max_block_halvings), 1)
      Stage(places[index], top << (places.size - 1 - index), size)
    }),
  }
}

fn Stage.new(place: Place, top: Size, block_size: BlockSize) -> Stage {
  Stage {
    place,
    block_size,
    at: place.row_start(top),
    rows_taken: proof_only(top),
    rows_filled: proof_only(top),
  }
}

pub spec fn Cascade.places(self) -> [Place] { @stages.map(stage => stage.place) }

// How far down the level below the first place it has got.
pub spec fn Cascade.rows_taken(self) -> Int { 2 * @stages[0].rows_filled }

// Where each level's next write will go.
pub spec fn Cascade.offsets(self) -> [Int] { offsets_of(@stages) }

// Whether these can be the children of rows in this place.
spec fn are_children(children: Level, place: Place) -> Bool {
  can_halve(children, place.number - 1) and children.shape.halved().width == place.shape.width
}

// A raster's rows may not have an infinite cell. rules.stet shows that no level above them does
// then.
spec fn is_checked(children: Level) -> Bool {
  children.kind is not :implied or children.has_no_infinity()
}

// Takes the next rows of the level below the first place.
pub fn Cascade.add(edit self, children: Level, out: Draft) {
  require children.shape.height % 2 == 0
  proved require are_children(children, @places()[0]) and is_checked(children)
  claim @places() == (old self).places()
  claim @rows_taken() == (old self).rows_taken() + children.shape.height
  claim if succeeds {
    every offset: Int {
      times_written(offset) == in_ranges((old self).offsets(), @offsets(), offset)
    }
  }

  pool(edit @stages, children, is_last: false)
  spec pooled = @stages
  for index in 0..@stages.size {
    invariant @stages.size == pooled.size
    invariant every i in 0..pooled.size { has_same_rows(@stages[i], pooled[i]) }
    invariant every offset: Int {
      times_written(offset) == in_ranges(offsets_of(pooled), offsets_of(@stages), offset)
    }

    @stages[index].write_whole_blocks(out)
  }
}

// Takes the last rows, of which there may be an odd number.
pub fn Cascade.finish(take self, children: Level, out: Draft) -> Outcome {
  proved require are_children(children, @places()[0]) and is_checked(children)
  claim if succeeds {
    ends = offsets_after(@places(), @rows_taken() + children.shape.height)
    every offset: Int { times_written(offset) == in_ranges(@offsets(), ends, offset) }
  }

  spec rows = @rows_taken() + children.shape.height
  spec (starts, ends) = (@offsets(), offsets_after(@places(), rows))
  var stages = take @stages
  pool(edit stages, children, is_last: true)
  prove every i in 0..stages.size { stages[i].rows_filled == rows_above(rows, i + 1) } by {
    all_rows_are_filled(stages, rows, i)
  }

  prove every i in 0..stages.size {
    stages[i].at == starts[i] and stages[i].at + stages[i].filled == ends[i]
  }

  for index, stage in stages {
    invariant every offset: Int {
      times_written(offset) == in_ranges(starts[..index], ends[..index], offset)
    }

    out.write_at(stage.at, stage.buffer[..stage.filled])
    prove every offset: Int {
      in_ranges(starts[..index + 1], ends[..index + 1], offset)
        == in_ranges(starts[..index], ends[..index], offset)
          + in_range(stage.at, stage.at + stage.filled, offset)
    }
  }

  // Nothing takes the last level's rows, so they're all still in its buffer.
  last = stages[stages.size - 1]
  Outcome { times: stages.map(stage => stage.time), coarsest: copy last.buffer[..last.filled] }
}

fn pool(edit stages: [Stage], children: Level, is_last: Bool) {
  proved require are_in_step(stages) and are_children(children, stages[0].place)
  claim every i in 0..stages.size {
    stages[i].place == (old stages)[i].place and stages[i].at == (old stages)[i].at
  }

  claim stages[0].rows_filled == (old stages)[0].rows_filled + (children.shape.height + 1) / 2
  claim every i in 1..stages.size { has_caught_up(stages[i - 1], stages[i], is_last) }

  stages[0].add_parents_of(children)
  for index in 1..stages.size {
    invariant every i in index..stages.size { is_above(stages[i - 1], stages[i]) }

    pass_up(edit stages[index - 1], edit stages[index], is_last)
  }
}

// An odd row waits for the one below it, unless there will be none.
fn pass_up(edit finer: Stage, edit coarser: Stage, is_last: Bool) {
  proved require is_above(finer, coarser)
  claim has_caught_up(finer, coarser, is_last)
  claim finer.place == old finer.place and coarser.place == old coarser.place
  claim finer.at == old finer.at and coarser.at == old coarser.at
  claim finer.rows_filled == old finer.rows_filled and coarser.rows_taken == old coarser.rows_taken

  waiting = (finer.filled - finer.taken) / finer.place.row_size()
  prove waiting == finer.rows_filled - finer.rows_taken
  height = if is_last { waiting } else { waiting - waiting % 2 }
  if height == 0 { return }
  end = finer.taken + height * finer.place.row_size()
  children = Level {
    shape: Shape { width: finer.place.shape.width, height },
    kind: layout.counts_of(finer.place.number),
    bytes: finer.buffer[finer.taken..end],
  }

  proof {
    rows = finer.buffer[finer.taken..finer.filled]
    counts.rows_split(rows, height, finer.place.shape.width, finer.place.number)
    counts.bytes_are_rows(children, finer.place.number)
  }

  coarser.add_parents_of(children)
  (finer.taken, finer.rows_taken) = (end, proof_only(finer.rows_taken + height))
}

fn Stage.add_parents_of(edit self, children: Level) {
  proved require are_children(children, @place)
  claim @place == old @place and @at == old @at and @rows_taken == old @rows_taken
  claim @rows_filled == old @rows_filled + (children.shape.height + 1) / 2

  spec waiting = @buffer[@taken..@filled]
  start = core_clock.now()
  size = children.shape.halved().height * @place.row_size()

  // At most a block and an odd row are ever left over, and a list that doubled would waste memory.
  if @buffer.is_empty() { @buffer.reserve(@block_size + @place.row_size() + size) }
  end = @filled + size
  @buffer.grow_to(end, 0)
  children.halve(layout.counts_of(@place.number), edit @buffer[@filled..end])
  proof counts.parents_are_added(children, waiting, @buffer[@filled..end], @place.number)
  (@filled, @rows_filled) = (end, proof_only(@rows_filled + children.shape.halved().height))
  @time += core_clock.now() - start
}

// Writes the blocks that the next level is done with, and moves the rest to the front.
fn Stage.write_whole_blocks(edit self, out: Draft) {
  claim has_same_rows(self, old self)
  claim if succeeds {
    @at >= old @at and every offset: Int { times_written(offset) == in_range(old @at, @at, offset) }
  }

  size = @taken - (@at + @taken) % @block_size
  if size <= 0 { return }
  out.write_at(@at, @buffer[..size])
  @buffer.copy_items(size, 0, @filled - size)
  (@at, @taken, @filled) = (@at + size, @taken - size, @filled - size)
}
