// The watches that can be stood.
import ./dealer { Level, Number, deal, last_number }
import ./routes {
  eastbound, slow_eastbound, slow_westbound, south_grounds, through, to_ansel, to_dunlin, to_kettle,
  to_marram, west_grounds, westbound,
}
import ./script { Detour, Script }

pub type Scenario = forenoon | ferry_hour | fog | numbered(Level, Number)

pub const named = [Scenario.forenoon, Scenario.ferry_hour, Scenario.fog]

pub fn Scenario.title(self) -> Text {
  match self {
    :forenoon => "Forenoon"
    :ferry_hour => "Ferry hour"
    :fog => "Fog"
    :numbered(level, number) => "{level.title} {number}"
  }
}

// The time of day at which the watch begins.
pub fn Scenario.hour(self) -> Int {
  match self {
    :forenoon => 9
    :ferry_hour => 17
    :fog => 3
    :numbered(level, _) => level.hour
  }
}

pub fn Scenario.briefing(self) -> Text {
  match self {
    :forenoon => "Light traffic and good reports. A tanker and a ferry want the same water."
    :ferry_hour => "Both ferry lines cut across full lanes. The obvious turn may find another ship."
    :fog => "Transponders drop out, and not every ship is where you last left her."
    :numbered(level, _) => level.briefing
  }
}

pub fn Scenario.scripts(self) -> List<Script> {
  match self {
    :forenoon => forenoon
    :ferry_hour => ferry_hour
    :fog => fog
    :numbered(level, number) =>
      deal(level, number, fit_attempts[Int(level) * last_number + number - 1])
  }
}

// For each level and number, the first deal that was fit. Finding one takes too long for a page, so
// slow/choose_deals.stet did that.
const deals: Str = embed "deals.txt"
const fit_attempts = deals.words().list().map(word => word.to_int() else panic("not a number"))

expect fit_attempts.size == Level.all.size * last_number

const forenoon: List<Script> = [
  Script("Aldebaran", :tanker, 148, eastbound, 12, -390),
  Script("Kittiwake", :ferry, 45, to_kettle, 15, -90),
  Script("Samson", :tow, 52, slow_westbound, 6, -2130),
  Script("Hanse Trader", :freighter, 104, westbound, 17, -90),
  Script { ..Script("Corvina", :freighter, 96, eastbound, 12, -840), answers_radio: false },
  Script("Sanderling", :ferry, 42, to_marram, 15, 980),
  Script { ..Script("Girl Morag", :trawler, 38, south_grounds, 4, -200), silence: (-150, 560) },
  Script("Nordlys", :tanker, 131, westbound, 13, -2050),
  Script("Whimbrel", :ferry, 42, to_dunlin, 16, -420),
]

const ferry_hour: List<Script> = [
  Script { ..Script("Cape Orange", :tanker, 162, eastbound, 12, -460), answers_radio: false },
  Script("Kittiwake", :ferry, 45, to_kettle, 15, -150),
  Script("Baltic Wren", :freighter, 98, westbound, 14, -130),
  Script("Sanderling", :ferry, 42, to_marram, 15, -190),
  Script("Goliath", :tow, 55, slow_eastbound, 6, -2700),
  Script("Mistral", :freighter, 112, eastbound, 14, -720),
  Script("Thalassa", :tanker, 140, westbound, 12, -760),
  Script("Guillemot", :ferry, 45, to_ansel, 15, 980),
  Script("Whimbrel", :ferry, 42, to_dunlin, 15, 1000),
  Script { ..Script("Iron Duchess", :tanker, 155, westbound, 13, 720), answers_radio: false },
  Script("Providence", :trawler, 36, west_grounds, 5, -300),
  Script("Saga Pearl", :freighter, 88, westbound, 16, -1500),
  Script("Lisboa", :freighter, 101, eastbound, 13, 600),
]

const fog: List<Script> = [
  Script { ..Script("Okhotsk", :tanker, 158, eastbound, 12, -900), answers_radio: false },
  Script {
    ..Script("Girl Morag", :trawler, 38, south_grounds, 4, -60),
    silence: (60, 400),
    detour: Detour { at: 120, points: through([(10200, 5200), (11800, 2600)]), knots: 7 },
  },
  Script {
    ..Script("Grey Petrel", :freighter, 99, westbound, 14, -640),
    silence: (-120, 1300),
    answers_radio: false,
  },
  Script("Kittiwake", :ferry, 45, to_kettle, 12, 510),
  Script { ..Script("Samson", :tow, 52, slow_eastbound, 6, -1100), silence: (500, 900) },
  Script {
    ..Script("Valparaiso", :freighter, 108, eastbound, 8, -80),
    silence: (560, 980),
    detour: Detour { at: 600, points: eastbound[1..].list(), knots: 14 },
  },
  Script("Nordlys", :tanker, 131, westbound, 11, -60),
  Script("Sanderling", :ferry, 42, to_marram, 12, -120),
  Script { ..Script("Providence", :trawler, 36, west_grounds, 4, -500), silence: (-300, 240) },
]
