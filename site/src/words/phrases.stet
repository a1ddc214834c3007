// What the board says aloud. Each sentence leads with the name or the fact that matters most,
// since a listener can't skim.
import messages

pub table Phrase                              | text: Literal? {
  body                                        | `body massage`
  foot                                        | `foot massage`
  shoulders                                   | `head and shoulders`
  acupressure                                 | `acupressure`
  hot_stone                                   | `hot stones`
  cupping                                     | `cupping`
  minutes(count: Int)                         | `{count, plural, one {# minute} other {# minutes}}`
  ticket(number: Int)                         | `client {number}`
  time_on_day(time: Text, day: Text)          | `{time} on {day}`

  // What has just happened.
  takes(name: Text, client: Text, order: Text, time: Text) | `{name} takes {client}: {order}, until {time}.`
  together(turns: Text)                       | `Together: {turns}`
  passed_over(names: Text)                    | `Passed over, keeping their place: {names}.`
  request_keeps_place                         | `Asked for by name, so no turn is used.`
  request_uses_turn                           | `Asked for by name, which uses a turn.`
  queued(client: Text, order: Text)           | `{client} is waiting: {order}.`
  queued_for(client: Text, name: Text, order: Text) | `{client} is waiting for {name}: {order}.`
  queued_together(clients: Text)              | `{clients} are waiting together.`
  split(clients: Text)                        | `{clients} are waiting separately.`
  client_left(client: Text)                   | `{client} left the queue.`
  came_back(name: Text)                       | `{name} is available.`
  began_rest(name: Text, time: Text)          | `{name} is resting until {time}.`
  went_away(name: Text)                       | `{name} is away.`
  is_with_client(name: Text, time: Text)      | `{name} is with a client until {time}.`
  adds(name: Text, count: Int, order: Text, time: Text) | `{name} adds {count} minutes: {order}, until {time}.`
  adds_for(name: Text, count: Int, client: Text, order: Text, time: Text) | `{name} adds {count} minutes for {client}: {order}, until {time}.`
  finished(name: Text, paid: Int, time: Text) | `{name} finished, {paid, plural, one {# paid minute} other {# paid minutes}}. Resting until {time}.`
  rest_ended(name: Text)                      | `{name} has rested and is available.`
  booked(name: Text, client: Text, time: Text, order: Text) | `{name} is booked for {client} at {time}: {order}.`
  booking_begun(name: Text, client: Text, order: Text, time: Text) | `{name} takes {client}, who booked: {order}, until {time}.`
  booking_canceled(name: Text, client: Text, time: Text) | `{name}'s booking for {client} at {time} is canceled.`
  booking_missed(name: Text, client: Text, time: Text) | `The booking for {client} at {time} was never begun. {name} is no longer held.`
  joined(name: Text)                          | `{name} joined the team, last in line, and is away for now.`
  revised(name: Text)                         | `{name}'s details are saved.`
  left_team(name: Text)                       | `{name} has left the team.`
  put_in_line(name: Text, place: Int)         | `{name} was moved by hand to place {place} in line.`
  house_counts_requests(rest: Int)            | `House rules: {rest} minutes of rest, and a request by name uses a turn.`
  house_spares_requests(rest: Int)            | `House rules: {rest} minutes of rest, and a request by name uses no turn.`

  // Why someone was passed over.
  was_not_asked_for(name: Text)               | `{name} wasn't the one asked for.`
  lacks_skill(name: Text)                     | `{name} doesn't give that treatment.`
  was_away(name: Text)                        | `{name} was away.`
  was_with_client(name: Text)                 | `{name} was with a client.`
  was_resting(name: Text, time: Text)         | `{name} was resting until {time}.`
  was_booked(name: Text, time: Text)          | `{name} couldn't finish and rest before a booking at {time}.`
  was_kept(name: Text, time: Text)            | `{name} was kept for a party at {time}.`

  // Why a change was refused.
  must_finish(name: Text)                     | `{name} is with a client. Finish first, with key 3.`
  must_rest(name: Text, time: Text)           | `{name} has to rest until {time}.`
  clashes(name: Text, time: Text)             | `{name} has a booking at {time}, and needs a rest between clients.`
  is_kept(name: Text, time: Text)             | `{name} is kept for a party at {time}, and needs a rest between clients.`
  already_there(name: Text)                   | `{name}'s card is already there.`
  has_no_client(name: Text)                   | `{name} has no client.`
  has_worked(name: Text, worked: Int, sold: Int) | `{name} has worked {worked} of {sold} minutes.`
  not_under_way                               | `That treatment is no longer under way, so nothing was changed.`
  length_changed                              | `That treatment's length was changed in another tab, so it's still under way. Finish it again.`
  too_long(most: Int)                         | `A treatment can't be longer than {most} minutes.`
  no_booking_due(name: Text)                  | `{name} has no booking due.`
  in_the_past                                 | `That time has already passed.`
  too_far_ahead                               | `That's over a year away. Check the date.`
  busy(name: Text, time: Text)                | `{name} won't be free and rested until {time}.`
  nobody_can_start                            | `No waiting client can start yet.`
  not_offered                                 | `Nobody on the team gives that treatment.`
  not_together                                | `The team can't take these clients together.`
  name_taken                                  | `Someone on the team has that name. Add something to tell them apart.`
  details_changed(name: Text)                 | `{name}'s details were changed in another tab. Close this form and open it again.`
  needed_for_booking(name: Text, time: Text)  | `{name} is needed for a booking at {time}. Cancel that first.`
  is_asked_for(name: Text)                    | `A waiting client has asked for {name}.`
  only_giver(name: Text)                      | `A waiting client needs a treatment that only {name} gives.`
  needed_by_party(name: Text)                 | `A waiting party needs {name}.`
  gone                                        | `That's no longer on the board.`

  // What is due, or expected.
  time_is_up(name: Text)                      | `Time is up for {name}'s client.`
  booking_due(name: Text, client: Text)       | `{name}'s booking for {client} is due.`
  can_start_now(name: Text)                   | `{name} can start now.`
  expected_wait(count: Int, name: Text, time: Text) | `About {count, plural, one {# minute} other {# minutes}}, with {name} at {time}.`
  after_those_ahead(name: Text)               | `{name} can take them as soon as the clients ahead have started.`
  no_estimate                                 | `Nobody who is here can take them.`
  ready(client: Text, name: Text)             | `{client} can start with {name}. Press S.`
  delayed(client: Text, booked: Text, time: Text) | `The booking for {client} at {booked} has to wait until {time}.`

  // Answers to questions.
  no_team                                     | `There's nobody on the team yet.`
  next_turn(name: Text)                       | `{name} has the next turn.`
  none_can_take                               | `Nobody can take a walk-in now.`
  none_available                              | `Nobody is available.`
  the_line(names: Text)                       | `The line: {names}.`
  name_booked(name: Text, time: Text)         | `{name}, booked at {time}`
  name_kept(name: Text, time: Text)           | `{name}, kept for a party at {time}`
  name_with_client(name: Text)                | `{name}, with a client`
  name_resting(name: Text)                    | `{name}, resting`
  name_away(name: Text)                       | `{name}, away`
  no_turns_yet                                | `No walk-in has been taken yet.`
  took(time: Text, name: Text, client: Text, order: Text) | `At {time}, {name} took {client}: {order}.`
  nobody_skipped                              | `Nobody was passed over.`
  each_kept_place                             | `Nobody lost their place.`
  kept_place(name: Text)                      | `{name} kept their place.`
  never_skipped(name: Text)                   | `The diary has no turn in which {name} was passed over.`
  choose_a_card                               | `Go to a card first, with C.`
  waits_heading(waiting: Int, length: Int)    | `{waiting, plural, =0 {Nobody is} one {# client is} other {# clients are}} waiting. For a new client, at {length} minutes:`
  no_wait_for(treatments: Text)               | `No wait for {treatments}.`
  wait_for(treatment: Text, count: Int)       | `{treatment}, about {count, plural, one {# minute} other {# minutes}}.`
  nobody_for(treatment: Text)                 | `{treatment}, nobody here.`
  nothing_paid                                | `No minutes have been paid today.`
  paid_today(each: Text, total: Int)          | `Paid minutes today: {each}. In all, {total}.`

  // About the page itself.
  undone(what: Text)                          | `Undone: {what}`
  redone(what: Text)                          | `Done again: {what}`
  now(what: Text)                             | `Now {what}`
  nothing_to_undo                             | `There's nothing to undo.`
  nothing_to_redo                             | `There's nothing to redo.`
  too_late_to_undo                            | `It's too late to undo that.`
  too_late_to_redo                            | `It's too late to redo that.`
  changed_elsewhere                           | `The board was changed in another tab.`
  practice_begun                              | `A new practice day has begun.`
  practice_ended                              | `The board is empty. Add your therapists, and then move their cards to Available.`
  board_is_real                               | `This board is in real use, so it wasn't replaced.`
  time_is(time: Text)                         | `It's {time}.`
  voice_on                                    | `Speaking aloud is on.`
  voice_off                                   | `Speaking aloud is off.`
}

pub Phrase is translated
