// What's kept in the browser between visits.
import json { Json }
import ./tray { Serving, Tray, first_tray }
import ./work { Work }

pub data Diary { works: Map<Tray, Work> = Map(), last_played: Tray = first_tray }
pub Diary is Json

pub fn Diary.record(edit self, tray: Tray, work: Work) {
  @works[tray] = work
  @last_played = tray
}
