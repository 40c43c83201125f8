// The ranked list of encounters.
import fields
import extra/data_table
import ../rules/contact { Contact }
import ../rules/encounter { Encounter, Risk }
import ../rules/passage { shoal_ahead }
import ../rules/voyage { tick_seconds }
import ../state/desk
import ../state/session
import ../words
import ../world/strait

data Line {
  risk: Risk,
  first: Int,
  second: Int,
  distance: Int,
  seconds: Int,
  is_conditional: Bool,
  is_repeated: Bool,
}

Line is fields.Fields

fn line_for(encounter: Encounter) -> Line {
  (first, second) = encounter.pair()
  pass = encounter.pass
  Line {
    risk: encounter.risk,
    first,
    second,
    distance: pass.distance,
    seconds: pass.seconds(),
    is_conditional: encounter.is_conditional,
    is_repeated: pass.is_repeated,
  }
}

// The order is the console's ranking, so no column sorts.
const columns = [
  data_table.column("risk", "Risk", sortable: false),
  data_table.column("ships", "Ships", cell_class: "wrap", has_data: false),
  data_table.column("distance", "Pass", sortable: false),
  data_table.column("seconds", "In", sortable: false),
]

pub view Encounters() {
  live lines = session.ahead.encounters.map(line_for)
  live table = data_table.table(@lines, line => "{line.first}-{line.second}", columns)
  live conflicts = @lines.count(line => line.risk != :safe)

  <section class="panel encounters" aria-label="Encounters">
    <header>
      <h2>"Next 20\u{a0}minutes"</h2>
      <span class="muted" role="status">{@conflicts.with_noun("conflict")}</span>
    </header>
    for contact in session.ahead.contacts key contact.id() { <ShoalWarning contact={contact}/> }
    <data_table.Table
      table={@table}
      label="Encounters, most pressing first"
      empty="No ships are closing on each other."
      cards={false}
    >
      view cell(line, field) {
        match field {
          "risk" => <span class="risk tone-{line.risk.name}">{line.risk.label}</span>
          "ships" => <span>
            <ShipLink id={line.first}/>" · "<ShipLink id={line.second}/>
            if line.is_conditional { <span class="muted">", if one stops or turns"</span> }
            if line.is_repeated { <span class="muted">", and again later"</span> }
          </span>
          "distance" => "{words.meters(line.distance)}"
          else => "{words.countdown(line.seconds)}"
        }
      }
    </data_table.Table>
    if @table.page_count > 1 { <data_table.Footer table={@table}/> }
  </section>
}

view ShoalWarning(contact: Contact) {
  if contact.report.voyage.is_aground() {
    <p class="shoal-warning"><ShipLink id={contact.id()}/>" is aground."</p>
  } else if shoal_ahead(contact, session.ahead.now, strait.bottom) is some(leg) {
    <p class="shoal-warning">
      <ShipLink id={contact.id()}/>" may be short of water {words.when(leg * tick_seconds)}."
    </p>
  }
}

view ShipLink(id: Int) {
  contact = session.ahead.contact(id) else return

  <button class="link ship-link" aria-current={desk.contact?.id() == id} on.click={desk.choose(id)}>
    {contact.report.vessel.name}
  </button>
}
