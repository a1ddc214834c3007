// Who is on the team, in the order of their turns, and the rules that they've agreed.
import extra/sortable { Sortable }
import ../rules/therapists { Therapist }
import ../rules/treatments { Rest }
import ../state/desk
import ../state/moves
import ../state/sheets
import ../words/labels { label }
import ../words/sentences { capitalized, treatment_name }

const rests: List<Rest> = [5, 10, 15, 20, 30]

pub view TeamScreen() {
  <header class="screen-head">
    <div>
      <h2 id="team" tabindex="-1">{label(:team)}</h2>
      <p class="muted">
        {label(if desk.board.line.is_empty() { :no_team_yet } else { :team_hint })}
      </p>
    </div>
    <button id="add-therapist" class="primary" on.click={sheets.open(:therapist(none))}>
      {label(:add_therapist)}
    </button>
  </header>
  <div class="columns">
    <div class="wide">
      <Sortable
        items={desk.board.line}
        id={it => it.id}
        name={it => it.name}
        label={label(:turn_order)}
        by_handle_only={true}
        on.move={moves.attempt(:put_in_line(value.id, value.to.index))}
      >
        view row(therapist) { <Member therapist={therapist}/> }
      </Sortable>
    </div>
    <HouseRulesForm/>
  </div>
}

view Member(therapist: Therapist) {
  fn remove() {
    moves.attempt(:remove_therapist(therapist.id), therapist.name)
    if desk.board.therapist(therapist.id) is none { Window.focus("team") }
  }

  <div class="member">
    <div>
      <b>{therapist.name}</b>
      <div class="muted">{capitalized(therapist.skills.map(treatment_name).join(", "))}</div>
    </div>
    <button
      aria-label={label(:edit_named(therapist.name))}
      on.click={sheets.open(:therapist(therapist))}
    >
      {label(:edit)}
    </button>
    <button aria-label={label(:remove_named(therapist.name))} on.click={remove()}>
      {label(:remove)}
    </button>
  </div>
}

view HouseRulesForm() {
  var house = desk.board.house

  // The rules may also be changed by Undo, or in another tab.
  task follow_board {
    restart on desk.board.house

    @house = desk.board.house
  }

  <form class="panel" aria-labelledby="house" on.submit={moves.attempt(:set_house_rules(@house))}>
    <h2 id="house">{label(:house_rules)}</h2>
    <label>
      {label(:rest_length)}
      <select aria-describedby="rest-hint" value={edit @house.rest}>
        for rest in rests { <option value="{rest}">"{rest}"</option> }
      </select>
    </label>
    <small id="rest-hint" class="muted">{label(:rest_hint)}</small>
    <label>
      <input type="checkbox" checked={edit @house.is_request_a_turn}/>{label(:request_is_turn)}
    </label>
    <div class="row"><button>{label(:save_house_rules)}</button></div>
  </form>
}
