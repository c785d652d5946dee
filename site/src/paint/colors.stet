// The colors that several parts of a picture have to agree on.

// The board itself, which shows between its cells.
pub const board = "#0e0b14"

// Whatever is on the back layer. views/note.css gives the note's pins the same.
pub const black = "#050507"
