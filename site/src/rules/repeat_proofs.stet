// What a link may pass over, and where it may stop.
import ./diary { Diary, Keepsake }
import ./likeness { Likeness, likeness_of, likeness_of_cutter }
import ./repeats { Link, Route, most_repeats_in_a_row }
import ./tray { Tray }
import ./work { Work }

// This follows a link just as the page does.
pub proof fn a_link_passes_over_just_what_it_should(from: Tray, link: Link, diary: Diary) {
  claim if Route.find(from, link, diary.jar_of(from.serving)) returns route {
    loses_nothing(route.destination(diary), from, link, diary)
  }

  claim if Route.find(from, link, diary.jar_of(from.serving)) returns route {
    route.twins.size >= most_repeats_in_a_row
      or is_worth_a_stop(route.destination(diary), link, diary)
  }
}

// On the way to `goal`, no tray is begun or is a new puzzle, and Next and Previous skip no solved
// one.
spec fn loses_nothing(goal: Tray, from: Tray, link: Link, diary: Diary) -> Bool {
  is_reached(goal, from, link) and every tray: Tray {
    if is_passed(tray, from, goal, link) {
      if diary.jar.has(tray) {
        link == :unsolved
      } else {
        is_untouched(tray, diary) and any solved, _ in diary.jar { are_same_puzzle(solved, tray) }
      }
    }
  }
}

// A tray with no address is where the trays run out.
spec fn is_worth_a_stop(goal: Tray, link: Link, diary: Diary) -> Bool {
  if 1 <= goal.number < Int.max_value() {
    if diary.jar.has(goal) {
      link != :unsolved
    } else {
      not is_untouched(goal, diary) or every solved, cutter in diary.jar {
        solved.serving != goal.serving or not is_twin(goal, solved, likeness_of_cutter(cutter))
      }
    }
  }
}

spec fn is_untouched(tray: Tray, diary: Diary) -> Bool {
  diary.works.get(tray) is none or diary.works.get(tray) == Work {}
}

spec fn are_same_puzzle(a: Tray, b: Tray) -> Bool {
  likeness_of(a.cookies()) == likeness_of(b.cookies())
}

// `its_cutter` is the likeness of the cutter that the jar keeps for the solved tray.
pub spec fn is_twin(tray: Tray, solved: Tray, its_cutter: Likeness) -> Bool {
  its_cutter == likeness_of_cutter(tray.cookies().cutter) and are_same_puzzle(solved, tray)
}

pub spec fn has_puzzle(jar: Map<Tray, Keepsake>, tray: Tray) -> Bool {
  any solved, cutter in jar { is_twin(tray, solved, likeness_of_cutter(cutter)) }
}

// Whether a link that starts with `from` meets `tray` before `end`.
spec fn is_passed(tray: Tray, from: Tray, end: Tray, link: Link) -> Bool {
  tray.serving == from.serving
    and if link == :previous {
      end.number < tray.number <= from.number
    } else {
      from.number <= tray.number < end.number
    }
}

spec fn is_reached(end: Tray, from: Tray, link: Link) -> Bool {
  end.serving == from.serving and (end == from or is_passed(from, from, end, link))
}

// Every tray on the way is solved or a twin, and the twins are in the order that they're met.
pub spec fn leads_to(
  end: Tray,
  twins: [Tray],
  from: Tray,
  link: Link,
  jar: Map<Tray, Keepsake>,
) -> Bool {
  is_reached(end, from, link)
    and (every tray: Tray {
      if is_passed(tray, from, end, link) { twins.has(tray) or link == :unsolved and jar.has(tray) }
    })
    and (every twin in twins {
      is_passed(twin, from, end, link) and not jar.has(twin) and has_puzzle(jar, twin)
    })
    and (every later in 0..twins.size {
      every earlier in 0..later { is_passed(twins[earlier], from, twins[later], link) }
    })
}
