// All of a player's own signs: the one on the studio's board, and those on its shelf.
import json { Json }
import ./design { Design }

// They're one value, so that a sign can't leave one place in a save that it doesn't reach the other
// in. Each is kept as its code, so that a move needn't parse the whole shelf. The last one to be
// shelved is first. Different signs have different codes, since `a_code_reads_back`.
pub type Signs {
  pub readonly board: Text,
  pub readonly shelf: List<Text> = [],

  // How often a sign has been chosen. Other tabs can't tell that from the board, which may be the
  // same.
  pub readonly choices: Int = 0,
}

pub Signs is Json

pub fn Signs.new(sign: Design) -> Signs {
  claim result.board == sign.code() and result.shelf.is_empty()

  Signs { board: sign.code() }
}

spec fn Signs.has(self, sign: Design) -> Bool { @board == sign.code() or @shelf.has(sign.code()) }

// Puts a sign on the board, and shelves the one that was there. Starting over puts up a sign that
// has no run.
pub fn Signs.put_up(edit self, sign: Design) {
  claim @has_put_up(sign, old self)

  // No sign that has a run is lost.
  claim every kept: Design {
    if (old self).has(kept) and not kept.tube.runs.is_empty() { @has(kept) }
  }

  @shelf.retain(code => code != sign.code())
  @shelve()
  @board = sign.code()
}

// Puts up a sign from the shelf.
pub fn Signs.choose(edit self, sign: Design) {
  claim @has_put_up(sign, old self) and @choices == old @choices + 1

  @put_up(sign)
  @choices += 1
}

spec fn Signs.has_put_up(self, sign: Design, earlier: Signs) -> Bool {
  others = earlier.shelf.filter(code => code != sign.code())
  @board == sign.code()
    and @shelf
      == if is_bare(earlier.board) {
        others
      } else {
        [earlier.board] + others.filter(code => code != earlier.board)
      }
}

// Bends, titles or colors the sign that the player has `seen` on the board. If another tab has just
// put something else there, that's shelved, and so is a code that can't be read.
pub fn Signs.revise(edit self, seen: Design, revised: Design) {
  claim @board == revised.code()
  claim if old @board == seen.code() { @shelf == old @shelf }

  // No other sign is lost.
  claim every kept: Design {
    if (old self).has(kept) and not kept.tube.runs.is_empty() and kept.code() != seen.code() {
      @has(kept)
    }
  }

  if @board != seen.code() { @shelve() }
  @board = revised.code()
}

pub fn Signs.remove(edit self, sign: Design) {
  claim @board == old @board and @shelf == (old @shelf).filter(code => code != sign.code())

  // No other sign is lost.
  claim every kept: Design {
    if (old self).has(kept) and kept.code() != sign.code() { @has(kept) }
  }

  @shelf.retain(code => code != sign.code())
}

fn Signs.shelve(edit self) {
  if not is_bare(@board) { @shelf = [@board] + @shelf.filter(code => code != @board) }
}

fn is_bare(code: Str) -> Bool {
  claim every sign: Design {
    if code == sign.code() { result == sign.tube.runs.is_empty() }
  }

  prove every sign: Design { Design.from_code(sign.code()) == sign } by {
    design.a_code_reads_back(sign)
  }

  Design.from_code(code)?.tube.runs.is_empty() == true
}
