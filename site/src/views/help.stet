// The keys, and the rules that the board goes by.
import widgets/shortcuts
import ../state/commands
import ../state/sheets
import ../words/labels { Label, label }
import ./modal { Modal }

const rules: List<Label> = [
  :rule_turns, :rule_skips, :rule_rests, :rule_requests, :rule_parties, :rule_pay,
]

pub view Help() {
  <Modal title={label(:help)}>
    <div class="stack">
      // The focus starts at the top, so that this is read from the beginning.
      <h3 tabindex="-1" autofocus>{label(:keys_heading)}</h3>
      <p>{label(:card_keys)} " " {label(:reader_hint)}</p>
      <shortcuts.Sheet commands={commands.keyed}/>
      <h3>{label(:rules_heading)}</h3>
      <ul>
        for rule in rules key label(rule) { <li>{label(rule)}</li> }
      </ul>
      <div class="row"><button on.click={sheets.close()}>{label(:close)}</button></div>
    </div>
  </Modal>
}
