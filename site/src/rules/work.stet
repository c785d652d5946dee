// All of a player's work on one sign, as it's saved and as other tabs follow it.
import ./bench { Bench }
import ./marks { Marks }

// A nudge follows from the runs and the marks, so it's enough to know that there is one.
pub data Work { bench: Bench, marks: Marks, hints: Int = 0, has_nudge: Bool = false }
