// Changes to the team, its order and its house rules.
part of board

// A newcomer is away at first, and has the last place.
fn Board.add_therapist(edit self, name: Str, skills: [Treatment]) -> Event {
  @check_name(name, none)
  @last_id += 1
  therapist = Therapist(@last_id, name, skills)
  @line.push(therapist)
  :joined(therapist.person())
}

// Announcements go by name alone, so no two can be the same.
fn Board.check_name(self, name: Str, own_id: Int?) {
  wanted = unicode.name_key(name)
  if @line.any(it => own_id != it.id and unicode.name_key(it.name) == wanted) {
    fail Refusal.name_taken
  }
}

// A form holds a therapist as they were when it opened, and another tab may have edited them since.
fn Board.find_unedited(self, seen: Therapist) -> Size {
  place = @find(seen.id)
  if @line[place].name != seen.name or @line[place].skills != seen.skills {
    fail Refusal.details_changed
  }

  place
}

fn Board.revise_therapist(edit self, place: Size, name: Str, skills: [Treatment]) -> Event {
  spec before = old @line[place]
  spec revised = old @line.map(it => if it.id == before.id { it.revised(name, skills) } else { it })
  claim succeeds
    == (is_name_free(old @line, name, before.id)
      and may_give_only(old self, before, skills)
      and serves_every_party(revised, old @waiting))
  claim every client in old @waiting { not is_stranded(client, old @line, @line) }
  claim if succeeds { serves_every_party(@line, @waiting) }
  claim if succeeds {
    @line.size == old @line.size and every at, was in old @line {
      @line[at] == if at == place { was.revised(name, skills) } else { was }
    }
  } else {
    @line == old @line
  }

  @check_name(name, @line[place].id)
  @check_not_awaited(@line[place], skills)
  var team = @line
  team[place].revise(name, skills)
  @check_parties(team)
  @line = team
  :revised(@line[place].person())
}

// No client is left without their therapist. The work that they did stays on record.
fn Board.remove_therapist(edit self, place: Size) -> Event {
  claim succeeds
    == (may_leave(old self, old @line[place])
      and serves_every_party(old @line.without(place), old @waiting))
  claim every client in old @waiting { not is_stranded(client, old @line, @line) }
  claim if succeeds { serves_every_party(@line, @waiting) }
  claim @line == if succeeds { old @line.without(place) } else { old @line }

  therapist = @line[place]
  if therapist.state is :with_client(_) { fail Refusal.blocked(:with_client) }
  if therapist.next_booking() is some(next) { fail Refusal.needed_for_booking(next.slot.start) }
  if @waiting.any(client => client.asked_for?.id == therapist.id) { fail Refusal.asked_for }
  @check_not_awaited(therapist, [])
  var team = @line
  leaver = team.remove(place)
  @check_parties(team)
  @line = team
  :left_team(leaver.person())
}

// Fails if a waiting party couldn't be taken at once by this team.
fn Board.check_parties(self, team: [Therapist]) {
  claim succeeds == serves_every_party(team, @waiting)

  for client in @waiting {
    if not is_alone(@waiting, client) and not can_take_together(team, party_of(@waiting, client)) {
      fail Refusal.needed_by_party
    }
  }
}

// Fails if a waiting client would have nobody to go to, were this therapist to give only `kept`.
fn Board.check_not_awaited(self, therapist: Therapist, kept: [Treatment]) {
  for client in @waiting {
    wanted = client.order.treatment
    if kept.has(wanted) or not (therapist.skills.has(wanted) and client.accepts(therapist)) {
      continue
    }

    if client.asked_for is not none { fail Refusal.asked_for }
    if not @line.any(it => it.id != therapist.id and it.skills.has(wanted)) {
      fail Refusal.only_giver
    }
  }
}

fn Board.put_in_line(edit self, from: Size, to: Size) -> Event {
  claim has_same_bookings(old @line, @line)
  claim has_same_skills(old @line, @line)

  therapist = @line.remove(from)
  (person, place) = (therapist.person(), min(to, @line.size))
  @line.insert(place, therapist)
  :put_in_line(person, place)
}

// Treatments under way and bookings already made keep the rest that they were given.
fn Board.set_house_rules(edit self, house: HouseRules) -> Event {
  @house = house
  :house_changed(house)
}
