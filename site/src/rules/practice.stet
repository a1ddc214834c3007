// A made-up shift that's already under way, for a first visit. It's played through the real rules.
import ./board { Step }
import ./day { Day }
import ./treatments { Length, Minute, Order, Treatment }

// A new board hands out ids from 1, in the order that people join.
const lan = 1
const minh = 2
const hoa = 3
const tuan = 4
const mai = 5
const dung = 6

fn walk_in(treatment: Treatment, minutes: Length, name: Str = "", asks_for: Int? = none) -> Step {
  :walk_in(name, Order { treatment, minutes }, asks_for)
}

fn opening() -> List<Step> {
  team: List<Step> = [
    :add_therapist("Lan", [:body, :foot, :shoulders]),
    :add_therapist("Minh", [:body, :shoulders, :acupressure, :cupping]),
    :add_therapist("Hoa", [:body, :foot, :hot_stone]),
    :add_therapist("Tuấn", [:body, :foot, :acupressure]),
    :add_therapist("Mai", [:foot, :shoulders]),
    :add_therapist("Dũng", [:body, :foot, :cupping]),
    :add_therapist("Thảo", [:body, :shoulders, :hot_stone]),
  ]

  team + [lan, minh, hoa, tuan, mai, dung].map(id => Step.move_card(id, :come_back))
}

// Each step comes with how many minutes ago it was taken.
fn shift(now: Minute) -> List<(Int, Step)> {
  [
    (140, walk_in(:body, 60)),
    (125, walk_in(:foot, 45)),
    (95, walk_in(:acupressure, 90)),
    (80, :move_card(lan, :finish)),
    (80, :move_card(hoa, :finish)),
    (65, walk_in(:body, 45)),
    (60, :book(dung, "Chị Hạnh", Order { treatment: :body, minutes: 60 }, now + 45)),
    (55, :book(hoa, "Anh Bình", Order { treatment: :hot_stone, minutes: 90 }, now + 120)),
    (40, walk_in(:body, 60, name: "Cô Yến", asks_for: lan)),
    (20, :move_card(tuan, :finish)),
    (12, walk_in(:body, 90)),
    (5, :move_card(minh, :finish)),
    (3, walk_in(:acupressure, 60, name: "Chú Khoa", asks_for: minh)),
  ]
}

pub fn practice_day(now: Minute) -> Day {
  steps = opening().map(step => (150, step)) + shift(now)
  var day = Day()
  for minutes_ago in reverse 0..=150 {
    _ = day.tick(now - minutes_ago)
    for (_, step) in steps.filter(it => it.0 == minutes_ago) {
      _ = day.apply(step, now - minutes_ago) catch _ { panic("the practice day keeps the rules") }
    }
  }

  day
}
