import random
import ./model
import ./puzzle { Puzzle }
import ./samples { first_trays, right_of }
import ./tray { Serving }
import ./work { Work }

fn diary_with(serving: Serving, solved: [Int]) -> Diary {
  var diary = Diary {}
  for number in solved {
    tray = Tray { serving, number }
    diary.jar[tray] = tray.cookies().cutter
  }

  diary
}

fn follow(link: Link, from: Tray, diary: Diary) -> Int {
  Route.find(from, link, diary.jar_of(from.serving)).destination(diary).number
}

fn nibble(number: Int) -> Tray { Tray { serving: :nibble, number } }

test "with no repeats, the next tray is the first of its size that isn't in the jar" {
  var diary = diary_with(:feast, [1, 2, 3, 5])
  snack = Tray { serving: :snack, number: 4 }
  diary.jar[snack] = snack.cookies().cutter
  (from, expected) = each((1, 4), (4, 4), (5, 6))
  expect follow(:unsolved, Tray { serving: :feast, number: from }, diary) == expected
}

test "a tray can repeat one with a higher number" {
  expect follow(:unsolved, nibble(1), diary_with(:nibble, [1, 2, 3, 5])) == 6
}

// Nibbles no. 50 and 51 repeat no. 4 and no. 2, and no. 44 and 45 repeat no. 32 and no. 12.
test "a link gives up after too many repeats in a row, and a solved tray breaks the row" {
  jar = diary_with(:nibble, [2, 4, 12, 32, 46, 47, 48, 49]).jar
  expect Route.find(nibble(44), :unsolved, jar, most_in_a_row: 1).end == nibble(45)
  expect Route.find(nibble(44), :unsolved, jar, most_in_a_row: 2).end == nibble(52)
  expect Route.find(nibble(51), :previous, jar, most_in_a_row: 1).end == nibble(50)
}

test "a link stops where the addresses do" {
  last = Int.max_value() - 1
  diary = diary_with(:nibble, [1, last, last + 1])
  expect follow(:unsolved, nibble(last), diary) == last + 1
  expect follow(:previous, nibble(0), diary) == 0
}

// A repeat as README.md defines it, with no likenesses and no looking at cutters first.
fn is_repeat(tray: Tray, diary: Diary, puzzles: Map<Tray, Puzzle>) -> Bool {
  not diary.jar.has(tray)
    and (diary.works.get(tray) else Work()) == Work()
    and diary.jar.any((solved, _) => model.is_same_puzzle(puzzles[solved], puzzles[tray]))
}

test "every link agrees with a plain model, whatever has been solved, begun or started over" {
  set_time_limit(4m)
  trays = first_trays(nibbles: 120, snacks: 120)
  puzzles = Map.of(trays, tray => (tray, tray.puzzle()))
  var rng = random.new(1), passed_over = 0
  for share in [0.05, 0.3, 0.6] {
    var diary = Diary {}
    for tray in rng.sample(trays, trays.size).filter(it => it.number <= 100) {
      if rng.float() < share { diary.jar[tray] = puzzles[tray].answer.cutter }
      if rng.float() < 0.4 {
        diary.record(tray, Work(cuts: [right_of(1, 1)][..rng.below(2)]))
      }
    }

    repeats = Set.of(trays.filter(tray => is_repeat(tray, diary, puzzles)))
    passed_over += repeats.size
    for from in trays.filter(it => it.number <= 100) {
      var back = copy from, ahead = copy from, unsolved = copy from
      while repeats.has(back) { back.number -= 1 }
      while repeats.has(ahead) { ahead.number += 1 }
      while repeats.has(unsolved) or diary.jar.has(unsolved) { unsolved.number += 1 }
      expect follow(:previous, from, diary) == back.number
      expect follow(:next, from, diary) == ahead.number
      expect follow(:unsolved, from, diary) == unsolved.number
    }
  }

  expect passed_over > 50
}
