// What the puzzle, the runs and the marks say about each cell, and about where a run could go. A
// survey is never shown the answer.
import ./bench { Bench }
import ./line { Line }
import ./marks { Marks }
import ./proofs/steps { an_answer_has_no_more_black, glass_in }
import ./space { Grid, Heading, Run, Spot, back, front }
import ./tube { Refusal, has_glass }

part proofs/places

// Why a run has no place where it was tried.
pub type Objection =
  | refused(Refusal)
  | lights_a_dark_mark(Spot)
  | passes_a_count(Line)
  | too_much_black
  | out_of_reach(joint: Int)

// A short reason goes through no more places than this.
pub const most_places = 6

pub type Survey { pub readonly bench: Bench, pub readonly marks: Marks, filled: Set<Spot> }
  claim every spot: Spot {
    @filled.has(spot) == (@bench.puzzle.grid.has(spot) and @bench.fills(spot))
  }

pub fn Survey.new(bench: Bench, marks: Marks) -> Survey {
  claim result.bench == bench and result.marks == marks

  grid = bench.puzzle.grid
  spots = grid.spots(front) + grid.spots(back)
  Survey { bench, marks, filled: Set.of(spots.filter(spot => bench.fills(spot))) }
}

// This is an answer to the puzzle, of which no run or mark is wrong.
pub spec fn Survey.allows(self, answer: [Run]) -> Bool {
  answer.size > 0 and @bench.leads_to(answer) and @marks.are_true_of(answer)
}

pub fn Survey.grid(self) -> Grid { @bench.puzzle.grid }

// On the front layer, that's a cell with tube, a pin or a "glows" mark. The back has no marks.
pub fn Survey.is_known(self, spot: Spot) -> Bool {
  @filled.has(spot) or (spot.layer == front and @marks.at(spot.x, spot.y) == :glows)
}

pub fn Survey.is_out(self, cell: Spot) -> Bool {
  not @is_known(cell)
    and (@is_marked_dark(cell) or @has_its_count(:row(cell.y)) or @has_its_count(:column(cell.x)))
}

pub fn Survey.is_marked_dark(self, cell: Spot) -> Bool { @marks.at(cell.x, cell.y) == :dark }

fn Survey.has_its_count(self, along: Line) -> Bool {
  along.spots(@grid(), front).count(cell => @is_known(cell)) >= along.count(@bench.puzzle.counts)
}

fn Survey.known_with(self, run: Run, along: Line, layer: Int) -> Int {
  along.spots(@grid(), layer).count(spot => run.covers(spot) or @is_known(spot))
}

fn Survey.black_with(self, run: Run) -> Int {
  line.rows(@grid()).sum(row => @known_with(run, row, back))
}

// This is none just if the run has a place there.
pub fn Survey.objection(self, index: Int, run: Run) -> Objection? {
  require 0 <= index < @bench.runs.size
  claim every answer: List<Run> {
    if @allows(answer) and answer[index] == run { result is none }
  } by {
    if @allows(answer) { @an_answer_has_its_places(answer, index) }
  }

  if @bench.refusal(index, run) is some(refusal) { return :refused(refusal) }
  for cell in @grid().spots(front) {
    if run.covers(cell) and @is_marked_dark(cell) { return :lights_a_dark_mark(cell) }
  }

  for along in line.all(@grid()) {
    if @known_with(run, along, front) > along.count(@bench.puzzle.counts) {
      return :passes_a_count(along)
    }
  }

  if @black_with(run) > @bench.puzzle.black_spots() { return :too_much_black }

  (before, after) = (@tether_before(index), @tether_after(index + 1))
  if not before.reaches(run.from) { return :out_of_reach(before.joint) }
  if not after.reaches(run.to) { return :out_of_reach(after.joint) }
  none
}

// The nearest joint on one side that a pin or a run has settled, and the length of tube up to it.
data Tether { joint: Int, at: Spot, length: Int }

fn Tether.reaches(self, spot: Spot) -> Bool { Run { from: @at, to: spot }.length() <= @length }

fn Survey.tether_before(self, joint: Int) -> Tether {
  require 0 <= joint <= @bench.runs.size
  claim every answer: List<Run> {
    if @allows(answer) { result.holds(joint_of(answer, joint)) }
  }

  decreases joint

  if @bench.joint(joint) is some(at) { return Tether { joint, at, length: 0 } }
  further = @tether_before(joint - 1)
  Tether { ..further, length: further.length + @bench.puzzle.lengths[joint - 1] }
}

fn Survey.tether_after(self, joint: Int) -> Tether {
  require 0 <= joint <= @bench.runs.size
  claim every answer: List<Run> {
    if @allows(answer) { result.holds(joint_of(answer, joint)) }
  }

  decreases @bench.runs.size - joint

  if @bench.joint(joint) is some(at) { return Tether { joint, at, length: 0 } }
  further = @tether_after(joint + 1)
  Tether { ..further, length: further.length + @bench.puzzle.lengths[joint] }
}

// Every place for a run, or none if it has more than `most_places`.
pub fn Survey.places(self, index: Int) -> List<Run>? {
  require 0 <= index < @bench.runs.size
  claim if result is some(found) {
    (every run in found { @objection(index, run) is none }) and every answer: List<Run> {
      if @allows(answer) { found.has(answer[index]) }
    }
  }

  candidates = @within_reach(index)
  var places = List<Run>()
  for at, run in candidates {
    invariant every answer: List<Run> {
      if @allows(answer) and candidates[..at].has(answer[index]) { places.has(answer[index]) }
    }

    if @objection(index, run) is none { places.push(run) }
    if places.size > most_places { return none }
  }

  places
}

// Reach is the quickest test, and near a loose end it leaves only a few runs to try.
fn Survey.within_reach(self, index: Int) -> List<Run> {
  require 0 <= index < @bench.runs.size
  claim every answer: List<Run> {
    if @allows(answer) { result.has(answer[index]) }
  } by {
    if @allows(answer) { @an_answer_has_its_places(answer, index) }
  }

  (before, after) = (@tether_before(index), @tether_after(index + 1))
  length = @bench.puzzle.lengths[index]
  starts = (@grid().spots(front) + @grid().spots(back)).filter(from => before.reaches(from))
  var runs = List<Run>()
  for at, from in starts {
    invariant every run: Run {
      if starts[..at].has(run.from) and @could_be(run, length, after) { runs.has(run) }
    }

    bends = Heading.all.map(heading => Run { from, to: from.moved(heading, length) })
    prove every run: Run {
      if run.from == from and @could_be(run, length, after) { bends.has(run) }
    } by {
      if run.heading() is some(heading) {
        prove bends[Int(heading)].to == from.moved(heading, length)
      }
    }

    runs.append(bends.filter(run => @grid().has(run.to) and after.reaches(run.to)))
  }

  runs
}

// What there would be to see if a run were laid in one of its places.
pub fn Survey.supposing(self, index: Int, run: Run) -> Survey {
  require 0 <= index < @bench.runs.size and @bench.runs[index] is none
  claim result.bench.runs == @bench.runs.with_item_at(index, run)
  claim result.bench.puzzle == @bench.puzzle and result.marks == @marks
  claim every answer: List<Run> {
    if @allows(answer) and answer[index] == run { result.allows(answer) }
  }

  var bench = @bench, filled = @filled
  bench.lay(index, run) catch _ { panic("the bench takes a run in any of its places") }
  spots = @grid().spots(front) + @grid().spots(back)
  for at, spot in spots {
    invariant every other: Spot {
      filled.has(other) == (@filled.has(other) or (spots[..at].has(other) and run.covers(other)))
    }

    if run.covers(spot) { filled.add(spot) }
  }

  Survey { bench, marks: @marks, filled }
}
