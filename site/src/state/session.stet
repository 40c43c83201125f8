// The watch that's being stood, and its clock.
import widgets/toasts
import ../rules/outlook { Outlook }
import ../rules/vessel { Vessel }
import ../rules/voyage { Advice, tick_seconds }
import ../words
import ../world/scenarios { Scenario }
import ../world/watch { Watch }
import ./desk

// How many times faster than life the clock can run.
pub const paces = [10, 30, 90]

pub var scenario = Scenario.forenoon

// The watch as it was at each tick so far, which the replay goes back through.
pub var moments: List<Watch> = [Watch(Scenario.forenoon.scripts())]
pub var is_running = false
pub var pace = 30

pub live latest = @moments[@moments.size - 1]
pub live shown = @latest
pub live ahead = Outlook(@shown.known)
pub live tick_time = 1s * tick_seconds / @pace
pub live is_ticking = @is_running and desk.draft is none and not @latest.is_over()

task keep_time {
  run while @is_ticking

  loop {
    await sleep(@tick_time)
    tick()
  }
}

fn tick() {
  var next = @latest
  next.tick(@scenario.scripts())
  for made in next.calls {
    if made.status(next.now()) == :unanswered and made.status(@latest.now()) == :waiting {
      toasts.show("{made.to.name} doesn't answer.", kind: :warning)
    }
  }

  @moments.push(next)
}

pub fn radio(to: Vessel, advice: Advice?) { @moments[@moments.size - 1].radio(to, advice) }

pub fn toggle_clock() { @is_running = not @is_running }
pub fn set_pace(chosen: Int) { @pace = chosen }
pub fn time_of_day(seconds: Int) -> Text { words.clock(@scenario.hour, seconds) }
