// All of a player's work on one sign, as it's saved and as other tabs follow it.
import ./bench { Bench }
import ./marks { Marks }

pub data Work { bench: Bench, marks: Marks, hints: Int = 0 }
