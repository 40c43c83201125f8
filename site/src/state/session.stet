// The watch that's being stood or replayed, and its clock.
import router
import ../rules/encounter { Encounter }
import ../rules/vessel { Vessel }
import ../rules/voyage { Advice, tick_seconds }
import ../words
import ../world/answer { Answer }
import ../world/naming
import ../world/review { Finding }
import ../world/scenarios { Scenario }
import ../world/watch { Watch }
import ./alerts
import ./desk

// How many times faster than life the clock can run.
pub const paces = [10, 30, 90]

// The watch, and why it isn't the one that the address asked for, if it isn't.
data Choice { scenario: Scenario, note: Text? = none }

var choice = linked(router.query("watch"))
pub live scenario = @choice.scenario
pub live note = @choice.note

// Your watch as it was at each tick so far, which the replay goes back through.
pub var moments: List<Watch> = [Watch(@choice.scenario.scripts())]
var cursor = 0

// The worked answer is stood when it's first asked for, and kept until another watch starts.
var worked: Answer? = none
var is_answer_chosen = false

pub var is_running = false
pub var pace = 30

// This is none unless the replay is showing it in place of your watch.
pub live answer = if @is_answer_chosen { @worked } else { none }

pub live shown = if @answer is some(answer) { answer.moments[@cursor] } else { @moments[@cursor] }
pub live ahead = @shown.outlook()

// The replay gives away where the ships really were, so it opens only once the watch is over.
pub live is_replaying = @moments[@moments.size - 1].is_over()
pub live replayed = if @answer is some(answer) { answer.moments } else { @moments }

pub live findings = if @answer is some(answer) {
  review.findings(answer.moments)
} else {
  @own_findings
}

// These are slow to work out, so they're kept while the worked answer is shown.
live own_findings = if @is_replaying { review.findings(@moments) } else { List<Finding>() }

pub live tick_time = 1s * tick_seconds / @pace
pub live is_ticking = @is_running and desk.draft is none

task keep_time {
  run while @is_ticking

  loop {
    await sleep(@tick_time)
    tick()
  }
}

fn tick() {
  if @is_replaying { seek(@shown.now() + tick_seconds) } else { sail_on() }
  if @shown.is_over() { break_off() }
}

fn sail_on() {
  warned_of = close_encounters().map(encounter => encounter.pair())
  var next = @shown
  next.tick(@scenario.scripts())
  announce_unanswered(next)
  @moments.push(next)
  @cursor += 1
  for encounter in close_encounters().filter(it => not warned_of.has(it.pair())) {
    alerts.raise("Close pass ahead: {encounter.first.name} and {encounter.second.name}.", :error)
  }
}

// Possible passes come and go as reports age, and would be a nuisance if each were announced.
fn close_encounters() -> List<Encounter> {
  @ahead.encounters.filter(encounter => encounter.risk == :close)
}

fn announce_unanswered(next: Watch) {
  for made in next.calls {
    if made.status(next.now()) == :unanswered and made.status(@shown.now()) == :waiting {
      alerts.raise("{made.to.name} doesn't answer.", :warning)
    }
  }
}

pub fn radio(to: Vessel, advice: Advice?) {
  if not @is_replaying { @moments[@cursor].radio(to, advice) }
}

pub fn start(chosen: Scenario) {
  desk.close()
  break_off()
  (@choice, @cursor) = (Choice { scenario: chosen }, 0)
  @moments = [Watch(chosen.scripts())]
  (@worked, @is_answer_chosen) = (none, false)

  // The last watch is gone, so there's nothing for Back to return to.
  router.replace("?watch={naming.link_name(chosen)}")
}

fn linked(asked: Text?) -> Choice {
  name = asked else return Choice { scenario: :forenoon }
  found = naming.read_link(name) catch why {
    why_not = "There's no watch called “{name}”, so this is Forenoon. {why.reason}"
    return Choice { scenario: :forenoon, note: why_not }
  }

  Choice { scenario: found }
}

// An alert belongs to the run of the clock that raised it, and may be false of any other.
fn break_off() {
  @is_running = false
  alerts.clear()
}

pub fn pause() { @is_running = false }

pub fn toggle_clock() {
  @is_running = not @is_running
  if @is_running and @shown.is_over() { @cursor = 0 }
}

pub fn seek(seconds: Int) {
  @cursor = (seconds / tick_seconds).clamp(0, @moments.size - 1)
}

// The rest of the watch passes unattended. The time shown stays put, so that `take_over` undoes it.
pub fn skip_to_replay() {
  desk.close()
  rest = @shown.play_out(@scenario.scripts())
  @moments.truncate(@cursor)
  @moments.append(rest)
  break_off()
}

pub fn show_answer() {
  if not @is_replaying { return }
  if @worked is none { @worked = Answer(@scenario.scripts()) }
  @is_answer_chosen = true
}

pub fn show_own() { @is_answer_chosen = false }

// Goes back on your watch at the time that the replay is showing.
pub fn take_over() {
  show_own()
  @moments.truncate(@cursor + 1)
  break_off()
}

// The same, but the worked answer becomes your watch first.
pub fn take_over_answer() {
  @moments = (@answer else return).moments
  take_over()
}

pub fn set_pace(chosen: Int) { @pace = chosen }
pub fn time_of_day(seconds: Int) -> Text { words.clock(@scenario.hour(), seconds) }
