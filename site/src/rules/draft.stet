// An advisory as the sliders set it, and the verdict that each of their settings would get.
import ./contact { Contact }
import ./seabed { Seabed }
import ./traffic { Traffic }
import ./trial { Trial, Verdict }
import ./voyage { Advice }

// `turn` is in degrees to starboard of her present course. With no turn, she follows her route.
pub data Draft { turn: Int, knots: Int, minutes: Int }

pub const durations = [4, 7, 10]
pub const widest_turn = 90
pub const turn_step = 5

// A ship can't steer at less than this.
pub const least_knots = 2

// What the verdict would be with one of the draft's settings changed.
pub data Choice { key setting: Int, verdict: Verdict }

pub fn Draft.advice_to(self, ship: Contact) -> Advice {
  course = if @turn == 0 { none } else { some((ship.course() + @turn).floor_mod(360)) }
  Advice { course, knots: @knots, minutes: @minutes }
}

pub fn Draft.try_on(self, ship: Contact, traffic: Traffic, bottom: Seabed) -> Trial? {
  Trial(traffic, ship.id(), @advice_to(ship), bottom)
}

pub fn Draft.turn_choices(self, ship: Contact, traffic: Traffic, bottom: Seabed) -> List<Choice> {
  claim every choice in result {
    Draft { ..self, turn: choice.setting }.try_on(ship, traffic, bottom) is some(tried)
      and tried.is_clear() == (choice.verdict == :clear)
  }

  // A slider's colors are laid out by position, so one that was missing would shift the rest.
  claim result.size == 37 and every i, choice in result { choice.setting == 5 * i - 90 }

  var choices = List<Choice>()
  for turn in -widest_turn..=widest_turn by turn_step {
    tried = Draft { ..self, turn }.try_on(ship, traffic, bottom) else panic("she's on the chart")
    choices.push(Choice { setting: turn, verdict: tried.verdict() })
  }

  choices
}

pub fn Draft.speed_choices(self, ship: Contact, traffic: Traffic, bottom: Seabed) -> List<Choice> {
  claim every choice in result {
    Draft { ..self, knots: choice.setting }.try_on(ship, traffic, bottom) is some(tried)
      and tried.is_clear() == (choice.verdict == :clear)
  }

  claim result.size == ship.report.vessel.kind.top_knots - 1
  claim every i, choice in result { choice.setting == i + 2 }

  var choices = List<Choice>()
  for knots in least_knots..=ship.report.vessel.kind.top_knots {
    tried = Draft { ..self, knots }.try_on(ship, traffic, bottom) else panic("she's on the chart")
    choices.push(Choice { setting: knots, verdict: tried.verdict() })
  }

  choices
}
