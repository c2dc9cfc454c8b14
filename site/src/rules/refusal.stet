// Every reason for refusing a move, in the words of the message line.

pub table Refusal | message: Str {
  chip_stays      | "The chip stays where it is. Build the cutter around it."
  too_far         | "That's too far from the chip to be in the same cookie."
  full            | "The cutter has all its squares. Take one away first."
  no_room         | "With its waiting icing, this cookie has no room for that square."
  filled_by_drag  | "With the icing from this drag, this cookie has no room for that square."
  off_slab        | "There's no dough there."
  second_chip     | "A cookie has only one chip."
  second_cherry   | "A cookie has only one cherry."
  border          | "A cookie can't cross a border."
  taken           | "That square is already in another cookie."
  stamp_in_way    | "Another stamp is in the way on this chip. Turn that stamp, or change the cutter."
  cut_in_way      | "A cut is in the way on this chip. Mend it, or change the cutter."
  dough_on_cherry | "Dough can't cover a cherry. Try making one of your Dough squares the cherry."
  no_fit          | "Your cutter doesn't fit on this chip, however it's turned."
  no_way_left     | "None of this stamp's ways fits. Click its chip to turn it, or change the cutter."
  sticks_out      | "Your cutter sticks out of this cookie. Take a square away, or turn it."
}
