// The sign maker's note: the length of each run in order, with the pins between them.
import ../input/words
import ../rules/job { Job }
import ../rules/puzzle { Puzzle }
import ../rules/space

// `nudged` is the run that a nudge is about.
pub view Note(job: Job, nudged: Int?, on.pick: Int) {
  puzzle = job.bench.puzzle

  <section class="note" aria-label="The sign maker's note">
    <h2>"Straight runs, from A to Z"</h2>
    <ol>
      <Pin puzzle={puzzle} joint={0}/>
      for index in 0..puzzle.lengths.size {
        <li>
          <Run job={job} index={index} is_nudged={nudged == index} on.click={on.pick(index)}/>
        </li>
        <Pin puzzle={puzzle} joint={index + 1}/>
      }
    </ol>
    <p>
      "{puzzle.counts.rows.sum().with_noun("cell glows", "cells glow")}. "
      if puzzle.black_spots() == 0 {
        "No black paint."
      } else {
        "{puzzle.black_spots()} painted black."
      }
    </p>
  </section>
}

// Once a run is laid, its direction is penciled in under its length.
view Run(job: Job, index: Int, is_nudged: Bool, ...button) {
  length = job.bench.puzzle.lengths[index]
  laid = job.bench.run(index)
  heading = laid?.heading()

  <button
    class="run"
    class.laid={laid is not none}
    class.painted={laid is some(run) and not run.is_glowing()}
    class.nudged={is_nudged}
    aria-current={job.index() == index}
    aria-label="Run {index + 1}, length {length}{heading.map(it => ", {it.name}") else ""}"
    ...
  >
    "{length}"
    if heading is some(way) { <small>{words.arrow(way)}</small> }
  </button>
}

view Pin(puzzle: Puzzle, joint: Int) {
  if puzzle.letter(joint) is some(letter) {
    <li class="pin" class.behind={puzzle.pins[joint]?.layer == space.back}>{letter}</li>
  }
}
