import ./helpers { at, body, slot }

test "work that begins at midnight is paid on the new day alone" {
  lan = Person { id: 1, name: "Lan" }
  work = [at(23, 59), at(24, 0)].map(start => {
    Work { person: lan, slot: slot(body(60), start), source: :in_turn, paid_minutes: 60 }
  })

  expect work_between(work, 0, at(24, 0)) == work[..1]
  expect work_between(work, at(24, 0), at(48, 0)) == work[1..]
}

test "someone who has left, or changed their name, has one total" {
  (lan, minh) = (Person { id: 1, name: "Lan" }, Person { id: 2, name: "Minh" })
  work = [minh, Person { id: 1, name: "Lan B" }, minh].map(person => {
    Work { person, slot: slot(body(60), at(9, 0)), source: :in_turn, paid_minutes: 60 }
  })

  expect totals([lan], work).map(it => "{it.person.name} {it.paid_minutes}")
    == ["Lan 60", "Minh 120"]
}
