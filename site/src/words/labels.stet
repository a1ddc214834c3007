// The words that stand on the page: headings, buttons and fields.
import messages

pub table Label                            | text: Literal? {
  title                                    | `Fair Turns`
  tagline                                  | `The front desk's turn board`
  voice                                    | `Speak aloud`
  screens                                  | `Screens`
  board                                    | `Board`
  latest                                   | `Latest announcement`
  welcome                                  | `Every change is announced here. Press N for a walk-in, or ? for all the keys.`

  // The lanes and the cards.
  available                                | `Available`
  with_client                              | `With a client`
  resting                                  | `Resting`
  away                                     | `Away`
  cards                                    | `Therapists`
  nobody                                   | `Nobody`
  key                                      | `key`
  place(number: Int)                       | `Place {number} in line`
  next_turn                                | `Next turn`
  kept                                     | `Kept for a party`
  until(time: Text)                        | `Until {time}`
  treatment_until(treatment: Text, time: Text) | `{treatment} until {time}`
  for_client(client: Text)                 | `For {client}`
  minutes_left(count: Int)                 | `{count, plural, one {# minute} other {# minutes}} left`
  time_is_up(over: Int)                    | `{over, plural, =0 {Time is up} one {# minute over} other {# minutes over}}`
  booked_at(time: Text)                    | `Booked at {time}`
  card_keys                                | `Arrows go between cards. 1 to 4 move a card to that lane, M adds 15 minutes, and Enter opens its menu.`
  take_client                              | `Take a client`
  take_break                               | `Take a break`
  go_away                                  | `Go away`
  come_back                                | `Come back`
  end_rest                                 | `End the rest`
  finish                                   | `Finish, and rest`
  cut_short                                | `Client left early: pay the minutes worked`
  add_minutes                              | `Add 15 minutes`
  pay_worked                               | `Pay the minutes worked`
  pay_in_full                              | `Pay in full`
  client_asks_for(name: Text)              | `A client asks for {name}`

  // Walk-ins and the queue.
  new_walk_in                              | `New walk-in`
  start_client                             | `Start a waiting client`
  treatment                                | `Treatment`
  length                                   | `Length in minutes`
  asks_for                                 | `Asks for`
  whoever_is_next                          | `Whoever's turn it is`
  optional_name                            | `Client's name, if given`
  add_companion                            | `Add a companion`
  companion(number: Int)                   | `Companion {number}`
  remove_companion(number: Int)            | `Remove companion {number}`
  add_walk_in                              | `Add walk-in`
  cancel                                   | `Cancel`
  waiting_clients                          | `Waiting clients`
  nobody_waiting                           | `Nobody is waiting.`
  asked_for(name: Text)                    | `Asked for {name}.`
  remove                                   | `Remove`
  remove_named(name: Text)                 | `Remove {name}`
  together                                 | `Together`
  split                                    | `Split`
  split_named(names: Text)                 | `Split {names}`

  // Questions and commands.
  ask                                      | `Ask the board`
  whose_turn                               | `Whose turn?`
  why                                      | `Why skipped?`
  why_this_card                            | `Why was this card's therapist skipped?`
  why_named(name: Text)                    | `Why was {name} skipped?`
  expected_wait                            | `Expected wait`
  repeat                                   | `Say again`
  undo                                     | `Undo`
  redo                                     | `Redo`
  go_to_cards                              | `Go to the cards`
  find_command                             | `Find a command`
  waits_heading(length: Int)               | `Wait for a {length}-minute treatment`
  now_with(name: Text)                     | `Now, {name}`
  minutes_with(count: Int, name: Text)     | `{count} min, {name}`
  nobody_here                              | `Nobody here`

  // The help.
  help                                     | `Keys and rules`
  close                                    | `Close`
  keys_heading                             | `Keys`
  reader_hint                              | `With a screen reader, the single keys work while you're on a card, or in focus mode.`
  rules_heading                            | `How turns work`
  rule_turns                               | `A walk-in goes to the first therapist in line who can take them. That therapist goes to the back.`
  rule_skips                               | `Anyone who is passed over keeps their place, whether for a skill, a booking, a rest or being away.`
  rule_rests                               | `A rest follows every client, and can't be cut short. A walk-in and its rest have to end before the next booking.`
  rule_requests                            | `A booking doesn't use a turn. Nor does a client who asks for someone by name, unless the house rules say so.`
  rule_parties                             | `Clients who come together start together, with the therapists earliest in line. Those whom a waiting party expects are kept for it, and take a later client only if they can finish and rest in time.`
  rule_pay                                 | `A finished treatment pays the minutes that were sold. If the client leaves early, it pays the minutes worked. A finish before half of the time asks which to pay.`

  // Paid minutes.
  paid_minutes                             | `Paid minutes`
  hear_paid                                | `Today's minutes`
  paid_on(count: Int, day: Text)           | `{count, plural, one {# paid minute} other {# paid minutes}} on {day}`
  pay_hint                                 | `A treatment counts once it's finished, on the day that it began.`
  therapist                                | `Therapist`
  in_turn                                  | `Clients in turn`
  by_name                                  | `Asked for by name`
  by_booking                               | `Booked clients`
  day                                      | `Day`
  download                                 | `Download as a spreadsheet`
  day_not_whole                            | `Some of this day's treatments are no longer kept, so these minutes may be too low.`
  no_team_yet                              | `There's nobody on the team yet.`

  // Bookings.
  bookings                                 | `Bookings`
  bookings_hint                            | `When a booked client comes, move their therapist's card to With a client.`
  next_hours(count: Int)                   | `The next {count} hours`
  new_booking                              | `New booking`
  book                                     | `Book`
  book_named(name: Text)                   | `Book {name}`
  begin_booking(client: Text)              | `Begin the booking for {client}`
  cancel_booking(client: Text, time: Text) | `Cancel {client} at {time}`
  no_bookings                              | `No bookings are coming up.`
  client                                   | `Client`
  client_name                              | `Client's name`
  time                                     | `Time`
  needs_client_name                        | `Give the client's name.`
  needs_time                               | `Give a day and a time that are still to come.`

  // The diary.
  diary                                    | `Diary`
  diary_hint                               | `Every change, newest first, with the reason for each skip.`
  empty_diary                              | `Nothing has happened yet.`
  show_earlier                             | `Show earlier`

  // The team and its house rules.
  team                                     | `Team`
  team_hint                                | `In the order of their turns. Move someone by their handle, as for a morning draw. The diary records it.`
  turn_order                               | `Order of turns`
  add_therapist                            | `Add a therapist`
  edit                                     | `Edit`
  edit_named(name: Text)                   | `Edit {name}`
  name                                     | `Name`
  skills                                   | `Treatments that they give`
  save                                     | `Save`
  needs_name                               | `Give a name.`
  needs_skill                              | `Choose at least one treatment.`
  house_rules                              | `House rules`
  rest_length                              | `Minutes of rest after each client`
  rest_hint                                | `Treatments under way and bookings already made keep their old rest.`
  request_is_turn                          | `A request by name uses a turn`
  save_house_rules                         | `Save house rules`

  // The practice day, and a new board.
  practice                                 | `Practice day`
  practice_hint                            | `These people are made up, so try anything.`
  skip_ahead(count: Int)                   | `Skip {count} minutes`
  restart_practice                         | `Start it again`
  use_own_team                             | `Use your own team`
  begin_question                           | `Begin with your own team?`
  begin_detail                             | `The practice team and its day are erased. Your board is kept in this browser only.`
  begin_accept                             | `Begin`
  no_team_hint                             | `Add each therapist, with the treatments that they give.`
  set_up_team                              | `Set up the team`
  back_to_practice                         | `Go back to practice`
  unreadable                               | `The saved board couldn't be read, so this is a practice day. The saved text is kept in this browser.`
}

pub Label is translated

pub fn label(which: Label) -> Text { say(which) }
