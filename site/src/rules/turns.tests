import ./helpers { at, body }
import ./treatments { Treatment }

fn available(id: Int, name: Str, skills: [Treatment]) -> Therapist {
  var therapist = Therapist(id, name, skills)
  therapist.come_back(0) catch _ { panic("a new therapist is away") }
  therapist
}

fn line() -> List<Therapist> {
  [
    available(1, "Lan", [:foot]),
    Therapist(2, "Minh", [:body, :cupping]),
    available(3, "Hoa", [:body]),
    available(4, "Tuấn", [:body]),
  ]
}

fn client(ticket: Int, treatment: Treatment, asked_for: Person? = none) -> Client {
  Client { ticket, name: "", order: Order { ..body(60), treatment }, asked_for }
}

fn reasons(client: Client) -> List<(Text, Obstacle)> {
  skips_for(line(), client, at(9, 0), 10, none).map(skip => (skip.person.name, skip.reason))
}

test "each therapist who is passed over has a reason" {
  expect reasons(client(1, :foot)) == []
  expect reasons(client(1, :body)) == [("Lan", :lacks_skill), ("Minh", :away)]
  expect reasons(client(1, :cupping)).size == 4
}

test "a client who asks for someone by name goes to nobody else" {
  tuan = Person { id: 4, name: "Tuấn" }
  expect reasons(client(1, :body, asked_for: tuan))
    == [("Lan", :not_asked_for), ("Minh", :not_asked_for), ("Hoa", :not_asked_for)]
}

test "a client whom nobody can take doesn't hold up those behind" {
  waiting = [client(1, :cupping), client(2, :body), client(3, :foot)]
  expect next_match(line(), waiting, at(9, 0), 10, none) == Match { position: 1, places: [2] }
  expect next_match(line(), waiting[..1], at(9, 0), 10, none) is none
  expect next_match([], waiting, at(9, 0), 10, none) is none
}
