// The sentences beside a board.
import ../input/reasons
import ../input/session { Session }
import ../input/words
import ./room

// An order's nudge or else its advice, and its message.
pub view Sayings(session: Session, advice: Str) {
  live nudge = session.nudge
  live bench = session.job.bench
  live status = if session.pencil is some(pencil) {
    words.pencil_status(pencil.at, session.marks, @bench)
  } else {
    words.status(session.job)
  }

  // A small desk hasn't room for both the note and a nudge.
  task show_nudge {
    restart on @nudge

    if @nudge is none { room.show_top_of_desk() } else { Window.scroll_to("nudge") }
  }

  <div class="sayings">
    <div role="status">
      if @nudge is some(given) {
        <div id="nudge" class="nudge">
          <p class="reason">{reasons.explain(given, @bench.puzzle, session.marks)}</p>
          <p class="offer">{reasons.offer(given)}</p>
        </div>
      }
    </div>
    <Message remark={session.remark} status={@status}/>
    if @nudge is none { <p class="advice">{advice}</p> }
  </div>
}

// A remark on the last action takes the place of the usual status.
pub view Message(remark: Text?, status: Str) {
  <p class="message" class.remark={remark is not none} role="status">{remark else status}</p>
}
