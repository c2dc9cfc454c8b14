// What's kept in the browser between visits.
import json { Json }
import ./cutter { Cutter }
import ./tray { Serving, Tray, first_tray }
import ./work { Work }

pub type Keepsake = Cutter where it.is_sound()

// The jar keeps each solved tray's cutter, so that showing it doesn't mean baking them all again.
pub data Diary {
  works: Map<Tray, Work> = Map(),
  jar: Map<Tray, Keepsake> = Map(),
  last_played: Tray = first_tray,
}

pub Diary is Json

pub fn Diary.record(edit self, tray: Tray, work: Work) {
  @works[tray] = work
  @last_played = tray
}

// Starting over leaves a tray with empty work.
pub fn Diary.has_begun(self, tray: Tray) -> Bool {
  @works.get(tray) is some(work) and work != Work()
}

pub fn Diary.jar_of(self, serving: Serving) -> Map<Tray, Keepsake> {
  @jar.filter((tray, _) => tray.serving == serving)
}
