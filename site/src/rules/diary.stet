// What's kept in the browser between visits.
import json { Json }
import ./cutter { Cutter }
import ./tray { Serving, Tray, first_tray }
import ./work { Work }

pub type Keepsake = Cutter where it.is_sound()

// The jar keeps each solved tray's cutter, so that showing it doesn't mean baking them all again.
pub data Diary {
  works: Map<Tray, Work> = Map(),
  jar: Map<Tray, Keepsake> = Map(),
  last_played: Tray = first_tray,
}

pub Diary is Json

pub fn Diary.record(edit self, tray: Tray, work: Work) {
  @works[tray] = work
  @last_played = tray
}

// The first tray of the same size, from this one on, that isn't in the jar.
pub fn Diary.next_unsolved(self, from: Tray) -> Tray {
  var next = from
  while @jar.has(next) { next.number += 1 }
  next
}
