// Compares random days with a plain model of parties, written from the rules' own words. The model
// has its own queue, tries every way, and lives through a wait a minute at a time.
import ./board { Board, Step }
import ./events { Event }
import ./forecast { expected_starts }
import ./helpers { at, together }
import ./parties { Arrival }
import ./therapists { Therapist }
import ./treatments { Length, Minute, Order, Treatment }
import ./turns { Client, HouseRules }

type Party = List<Client>

// The ids of those who are kept, from every party behind `position` in the queue.
data Kept { ids: List<Int>, at: Int, position: Int }

// `floor` has only the therapists. Its own queue stays empty. `serving` has the ticket of each
// therapist's latest walk-in.
data Model {
  floor: Board,
  queue: List<Party> = [],
  serving: Map<Int, Int> = Map(),
  is_request_a_turn: Bool,
}

fn gives(therapist: Therapist, client: Client) -> Bool {
  therapist.skills.has(client.order.treatment)
    and (client.asked_for is none or client.asked_for?.id == therapist.id)
}

fn is_free_for(therapist: Therapist, client: Client, now: Minute, kept: Kept?) -> Bool {
  rested = now + client.order.minutes + 10
  gives(therapist, client)
    and therapist.state == :available
    and therapist.bookings.all(it => rested <= it.slot.start)
    and not (kept is some(it) and it.ids.has(therapist.id) and rested > it.at)
}

// The places of the members' therapists.
fn best_way(line: [Therapist], party: [Client], can: fn(Therapist, Client) -> Bool) -> List<Int>? {
  var ways: List<List<Int>> = [[]]
  for client in party {
    var longer = List<List<Int>>()
    for way in ways {
      for place, therapist in line {
        if not way.has(place) and can(therapist, client) { longer.push(way + [place]) }
      }
    }

    ways = longer
  }

  earliest = try ways.map(way => way.sorted()).min()
  ways.filter(way => way.sorted() == earliest).min()
}

fn Model.first_to_start(self, now: Minute, kept: Kept?) -> (Int, List<Int>)? {
  for position, party in @queue {
    binding = if kept is some(it) and it.position < position { kept } else { none }
    way = best_way(@floor.line, party, (it, client) => is_free_for(it, client, now, binding))
    if way is some(places) { return (position, places) }
  }

  none
}

// Returns each member's ticket with their therapist's id.
fn Model.start(edit self, position: Int, places: [Int], now: Minute) -> List<(Int, Int)> {
  (party, line) = (@queue.remove(position), @floor.line.map(it => it.id))
  for place in places.sorted() {
    client = party[places.find(place) else panic("it's one of them")]
    expect @floor.apply(:walk_in("", client.order, line[place]), now) is :turn_taken(_)
    @serving[line[place]] = client.ticket
    if client.asked_for is none or @is_request_a_turn {
      _ = @floor.apply(:put_in_line(line[place], line.size), now)
    }
  }

  List.filled_by(party.size, member => (party[member].ticket, line[places[member]]))
}

fn Model.keep_to_time(edit self, time: Minute) {
  _ = @floor.tick(time)
  for therapist in copy @floor.line {
    if therapist.state is :with_client(session) and session.slot.end() <= time {
      _ = @floor.apply(:move_card(therapist.id, :finish), time)
    } else if therapist.state == :available
        and therapist.bookings.any(it => it.slot.start <= time) {
      _ = @floor.apply(:move_card(therapist.id, :begin_booking), time)
    }
  }
}

fn Model.can_be_served(self, party: [Client]) -> Bool {
  best_way(@floor.line, party, (it, client) => it.state != :away and gives(it, client)) is not none
}

fn Model.kept(self, now: Minute) -> Kept? {
  position = try @queue.find_where(party => party.size > 1 and @can_be_served(party))
  var future = Model { ..self, queue: @queue[..position + 1].list() }, time = now
  loop {
    future.keep_to_time(time)
    while future.first_to_start(time, none) is some((first, places)) {
      started = future.start(first, places, time)
      if started[0].0 == @queue[position][0].ticket {
        return Kept { ids: started.map(it => it.1), at: time, position }
      }
    }

    time += 1
  }
}

fn Model.can_add_minutes(self, id: Int, now: Minute) -> Bool {
  therapist = @floor.therapist(id) else panic("nobody leaves")
  :with_client(session) = therapist.state else return false
  minutes = session.slot.order.minutes + 15
  rested = session.slot.start + minutes + 10
  if minutes > 180 or therapist.bookings.any(it => it.slot.start < rested) { return false }
  kept = @kept(now) else return true
  is_later = @serving.get(id) is some(ticket) and ticket > @queue[kept.position][0].ticket
  not (is_later and kept.ids.has(id) and rested > kept.at)
}

// Each ticket that starts, with its therapist and its minute.
fn punctual_day(take model: Model, now: Minute) -> List<(Int, Int, Int)> {
  var starts = List<(Int, Int, Int)>(), time = now
  while model.queue.any(party => model.can_be_served(party)) {
    model.keep_to_time(time)
    while model.first_to_start(time, none) is not none
        and model.first_to_start(time, model.kept(time)) is some((position, places)) {
      starts += model.start(position, places, time).map(it => (it.0, it.1, Int(time)))
    }

    time += 1
  }

  starts
}

type Who = Int where 1 <= it <= 5
type Few = Int where 0 <= it <= 3

data Wish { treatment: Few, length: Few, asked_for: Who?, is_particular: Bool }

type Happening =
  | walk_in(Wish)
  | pair(Wish, Wish)
  | party(Wish, Wish, Wish, Wish?)
  | start
  | split(Few)
  | remove(Few, member: Few)
  | come_or_go(Who)
  | finish(Who)
  | add_minutes(Who)
  | book(Who, ahead: Few)
  | wait(Few)

const menu: List<Treatment> = [:body, :body, :foot, :cupping]
const lengths: List<Length> = [15, 20, 30, 45]

fn arrival_of(wish: Wish) -> Arrival {
  order = Order { treatment: menu[wish.treatment], minutes: lengths[wish.length] }
  Arrival { order, asked_for: if wish.is_particular { wish.asked_for } else { none } }
}

fn five_therapists() -> Board {
  skills: List<List<Treatment>> = [
    [:body],
    [:body, :foot, :cupping],
    [:foot],
    [:body, :foot],
    [:body, :cupping],
  ]
  var board = Board()
  for place, given in skills {
    _ = board.apply(:add_therapist("{place}", given), 0)
    _ = board.apply(:move_card(place + 1, :come_back), 0)
  }

  board
}

// Starts the model's next, if there is one, and checks that the board's event is that same start.
fn expect_start(edit model: Model, event: Event, now: Minute) {
  (line, kept) = (copy model.floor.line, model.kept(now))
  (position, places) = model.first_to_start(now, kept) else panic("the model has nobody to start")
  party = copy model.queue[position]
  turns = event.turns()
  expect turns.map(it => (it.client.ticket, it.taker.id)) == model.start(position, places, now)
  if party.size == 1 { return }

  // Each who is passed over, with the member whom their reason is about.
  var passed = List<(Int, Int)>()
  for place, therapist in line {
    if places.has(place) { continue }
    behind = party.filter(it => it.asked_for is none).map(client => {
      (places[party.find(client) else panic("it's a member")], client.ticket)
    })

    if behind.filter(it => it.0 > place).min() is some((_, ticket)) {
      passed.push((ticket, therapist.id))
    }
  }

  expect turns.flat_map(turn => turn.skips.map(it => (turn.client.ticket, it.person.id)))
    == passed.sorted_by(it => it.0)
}

fn arrive(edit board: Board, edit model: Model, wishes: [Wish], now: Minute) {
  arrivals = wishes.map(arrival_of)
  step = if arrivals is [only] {
    Step.walk_in("", only.order, only.asked_for)
  } else {
    together(arrivals)
  }

  (named, marked) = (arrivals[0].asked_for, board.next_in_turn(now)?.id)
  event = board.apply(step, now) catch _ {
    unticketed = arrivals.map(it => Client {
      ticket: 0,
      name: "",
      order: it.order,
      asked_for: it.asked_for.map(id => (board.therapist(id) else panic("nobody leaves")).person()),
    })

    expect best_way(board.line, unticketed, gives) is none
    return
  }

  party: Party = match event {
    :client_queued(client) => [client]
    :party_queued(members) => members
    else => event.turns().map(turn => turn.client)
  }

  expect party.map(it => Arrival { order: it.order, asked_for: it.asked_for?.id }) == arrivals
  expect best_way(board.line, party, gives) is not none
  model.queue.push(party)
  if model.first_to_start(now, model.kept(now))?.0 != model.queue.size - 1 {
    expect event.turns().is_empty()
    return
  }

  expect_start(edit model, event, now)
  if party is [only] and named is none and only.order.minutes == 30 {
    id = marked else panic("someone had the next turn")
    if board.therapist(id) is some(next) and gives(next, only) {
      expect event.moved_cards() == [id]
    }
  }
}

fn add_minutes(edit board: Board, edit model: Model, id: Int, now: Minute) {
  if model.can_add_minutes(id, now) {
    (_, _) = (board.apply(:add_minutes(id), now), model.floor.apply(:add_minutes(id), now))
  } else {
    expect board.apply(:add_minutes(id), now) fails _
  }
}

fn happen(edit board: Board, edit model: Model, edit now: Minute, happening: Happening) {
  step: Step = match happening {
    :walk_in(wish) => return arrive(edit board, edit model, [wish], now)
    :pair(a, b) => return arrive(edit board, edit model, [a, b], now)
    :party(a, b, c, d) => {
      return arrive(edit board, edit model, [some(a), b, c, d].filter_map(it => it), now)
    }
    :start => {
      event = board.apply(:start_waiting_client, now) catch _ {
        expect model.first_to_start(now, model.kept(now)) is none
        return
      }

      return expect_start(edit model, event, now)
    }
    :split(position) => {
      party = copy (model.queue.get(position) else return)
      if party.size == 1 { return }
      _ = board.apply(:split_party(party[0].party else panic("they came together")), now)
      return model.queue.replace_range(position, position + 1, party.map(it => [it].list()))
    }
    :remove(position, member) => {
      if member >= (model.queue.get(position)?.size else 0) { return }
      _ = board.apply(:remove_client(model.queue[position].remove(member).ticket), now)
      return model.queue.retain(party => not party.is_empty())
    }
    :come_or_go(who) => {
      :move_card(who, if board.therapist(who)?.state == :away { :come_back } else { :go_away })
    }
    :finish(who) => :move_card(who, :cut_short)
    :add_minutes(who) => return add_minutes(edit board, edit model, who, now)
    :book(who, ahead) => {
      :book(who, "Mr Nam", Order { treatment: :body, minutes: 20 }, now + 20 * ahead)
    }
    :wait(length) => {
      now += [1, 5, 10, 25][length]
      (_, _) = (board.tick(now), model.floor.tick(now))
      return
    }
  }

  _ = board.apply(step, now) catch _ { return }
  _ = model.floor.apply(step, now)
}

type Happenings = List<Happening> where it.size <= 24

fn live_through(day: [Happening], is_request_a_turn: Bool) -> (Board, Model, Minute) {
  var board = five_therapists(), now: Minute = at(9, 0)
  var model = Model { floor: five_therapists(), is_request_a_turn }
  _ = board.apply(:set_house_rules(HouseRules { is_request_a_turn }), now)
  for happening in day {
    happen(edit board, edit model, edit now, happening)
    expect board.line.map(it => it.id) == model.floor.line.map(it => it.id)
    expect board.waiting.map(it => it.ticket) == model.queue.flatten().map(it => it.ticket)
  }

  (board, model, now)
}

test "starts, skips, the line and the queue are the model's" (
  day: Happenings,
  is_request_a_turn: Bool,
) {
  set_time_limit(120s)
  _ = live_through(day, is_request_a_turn)
}

test "expected waits are what the model does on a day that runs to time" (
  first: (Wish, Wish),
  day: Happenings,
  is_request_a_turn: Bool,
) {
  set_time_limit(120s)
  (board, model, now) =
    live_through([Happening.pair(first.0, first.1)].list() + day, is_request_a_turn)
  expect expected_starts(board, now).map((ticket, start) => (ticket, start.taker.id, Int(start.at)))
    == punctual_day(model, now)
}

test "at the end of any day, everyone gets just the minutes that the model allows" (
  first: (Wish, Wish),
  day: Happenings,
) {
  set_time_limit(120s)
  var (board, model, now) = live_through([Happening.pair(first.0, first.1)].list() + day, false)
  for _ in 0..3 {
    for id in 1..=5 { add_minutes(edit board, edit model, id, now) }
  }
}
