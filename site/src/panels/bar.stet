// The bar along the top, with the clock and its controls.
import icons { Icon }
import widgets/dialog
import ../state/desk
import ../state/session
import ../world/watch { watch_seconds }
import ./watch_picker { WatchPicker }

pub view Bar() {
  <header>
    <title>"{session.scenario.title()} · Skerrow Traffic"</title>
    <hgroup>
      <h1><Icon name={icons.radar}/>"Skerrow Traffic"</h1>
      <p class="watch-title">{session.scenario.title()}</p>
    </hgroup>
    <div class="clock">
      <strong role="timer">{session.time_of_day(session.shown.now())}</strong>
      <progress
        aria-label="Time into the watch"
        max={watch_seconds}
        value={session.shown.now()}
      ></progress>
    </div>
    <button class="primary play" on.click={session.toggle_clock()}>
      if session.is_running {
        <Icon name={icons.pause}/>"Pause"
      } else {
        <Icon name={icons.play}/>"Run"
      }
    </button>
    <div class="segmented" role="group" aria-label="Pace">
      for pace in session.paces {
        <button aria-pressed={pace == session.pace} on.click={session.set_pace(pace)}>
          "{pace}×"
        </button>
      }
    </div>
    if desk.draft is not none {
      <span class="badge warning wide-only">"Clock held for your advisory"</span>
    }
    <span class="spacer"></span>
    if session.is_replaying {
      <button disabled={session.shown.is_over()} on.click={await take_over()}>
        <Icon name={icons.undo_2}/>"Take over from here"
      </button>
    } else {
      <button class="ghost" on.click={session.skip_to_replay()}>
        <Icon name={icons.skip_forward}/>"Skip to replay"
      </button>
    }
    <WatchPicker/>
  </header>
}

fn take_over() {
  if session.answer is none {
    session.take_over()
    return
  }

  // The replay mustn't run on from the time that the question is about.
  session.pause()
  is_sure = await dialog.confirm(
    "Take over the worked answer at {session.time_of_day(session.shown.now())}?",
    detail: "It replaces your watch, and its calls up to then become yours.",
    accept: "Take over",
    decline: "Keep my watch",
    is_destructive: true,
  )
  if is_sure { session.take_over_answer() }
}
