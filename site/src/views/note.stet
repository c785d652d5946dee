// The sign maker's note: the length of each run in order, with the pins between them.
import ../rules/puzzle { Puzzle }
import ../rules/space

pub view Note(puzzle: Puzzle) {
  <section class="note" aria-label="The sign maker's note">
    <h2>"Straight runs, from A to Z"</h2>
    <ol>
      <Pin puzzle={puzzle} joint={0}/>
      for index, length in puzzle.lengths key index {
        <li><span class="run">"{length}"</span></li>
        <Pin puzzle={puzzle} joint={index + 1}/>
      }
    </ol>
    <p>
      "{puzzle.counts.rows.sum()} cells glow. "
      if puzzle.dark_spots() == 0 {
        "No black paint."
      } else {
        "{puzzle.dark_spots()} painted black."
      }
    </p>
  </section>
}

view Pin(puzzle: Puzzle, joint: Int) {
  if puzzle.letter(joint) is some(letter) {
    <li class="pin" class.behind={puzzle.pins[joint]?.layer == space.back}>{letter}</li>
  }
}
