// Names to draw, made of the pieces that are likeliest to be taken for another column.

pub table Piece | text: Str {
  space         | " "
  arrow         | " -> "
  month         | "Jan "
  day           | "5 "
  clock         | "12:00 "
  year          | "2020 "
  iso_date      | "2020-01-05 "
  offset        | "+0100 "
  bracket       | " [x]"
  colon         | ":"
  accent        | "é"
}

pub type Name = List<Piece> where not it.is_empty()

pub fn spell(pieces: [Piece]) -> Text { pieces.map(piece => piece.text).join("") }
