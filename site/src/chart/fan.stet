// A fan ahead of the ship, with a wedge for each turn in the color of its verdict.
import ../rules/contact { Contact }
import ../rules/draft { Draft }
import ../state/desk
import ./lettering { Footprint }

// Five degrees of a ring from 40 to 62 pixels, pointing up.
const wedge = "M-1.74-39.96L-2.7-61.94H2.7L1.74-39.96Z"

// The Turn slider does the same for a keyboard or a screen reader.
pub view Fan(contact: Contact, draft: Draft) {
  <g aria-hidden="true" transform="translate({contact.position().x} {contact.position().y})">
    <g class="fan">
      for choice in desk.turns {
        <path
          class="tone-{choice.verdict.name}"
          class.current={choice.setting == draft.turn}
          role="presentation"
          data-turn={choice.setting}
          d={wedge}
          transform="rotate({contact.course() + choice.setting})"
          on.click={desk.revise(Draft { ..draft, turn: choice.setting })}
        />
      }
    </g>
  </g>
}

// A square for each 20 degrees of the fan.
pub fn footprints(contact: Contact) -> List<Footprint> {
  List.filled_by(9, i => {
    angle = F64(contact.course() + i * 20 - 80).to_radians()
    (x, y) = ((51.0 * angle.sin()).to_int_clamped(), (-51.0 * angle.cos()).to_int_clamped())
    Footprint { at: contact.position(), left: x - 11, right: x + 11, top: y - 11, bottom: y + 11 }
  })
}
