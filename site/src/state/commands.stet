// The keyboard's shortcuts.
import widgets/shortcuts
import ./desk
import ./hiding
import ./session

pub type Action = toggle_clock | next_ship | hide_routine | back_out

pub live all: List<shortcuts.Command<Action>> = [
  shortcuts.Command { id: Action.toggle_clock, label: "Run or pause", keys: "p" },
  shortcuts.Command { id: Action.next_ship, label: "Next ship in a conflict", keys: "n" },
  shortcuts.Command { id: Action.hide_routine, label: "Hide routine traffic", keys: "h" },
  shortcuts.Command { id: Action.back_out, label: "Discard, or put a ship aside", keys: "escape" },
]

pub fn run(chosen: Action) {
  match chosen {
    :toggle_clock => session.toggle_clock()
    :next_ship => choose_next()
    :hide_routine => hiding.toggle()
    :back_out => if desk.draft is none { desk.close() } else { desk.discard() }
  }
}

fn choose_next() {
  var ships = List<Int>()
  for encounter in session.ahead.encounters.filter(it => it.pass.is_conflict()) {
    for id in [encounter.first.id, encounter.second.id] {
      if not ships.has(id) { ships.push(id) }
    }
  }

  if ships.is_empty() { return }
  current = ships.find_where(id => desk.contact?.id() == id) else -1
  desk.choose(ships[(current + 1) % ships.size])
}
