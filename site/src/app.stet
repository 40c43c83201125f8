import widgets/dialog
import widgets/shortcuts
import widgets/toasts
import ./chart/chart { Chart }
import ./panels/bar { Bar }
import ./panels/briefing { Briefing }
import ./panels/debrief { Debrief }
import ./panels/encounters { Encounters }
import ./panels/legend { Legend }
import ./panels/radio { Radio }
import ./panels/ship_card { ShipCard }
import ./panels/timeline { Timeline }
import ./rules/outlook { Outlook }
import ./rules/plot { Plot }
import ./rules/traffic { Traffic }
import ./state/commands
import ./state/desk
import ./state/session
import ./world/ship { Ship }
import ./world/watch { Watch }

// A plain toast can't be taken down, so it would outlive the watch that raised it.
claim never uses toasts.show

// Every trial is against a watch's own traffic, and every list is of a watch's own plot.
claim never uses Outlook.new except [Watch.outlook]
claim never uses Traffic.new except [Watch.traffic]

// The console learns of a real ship only as a watch ticks, so the page can't hand it a report
// early.
claim never uses Plot.new except [Watch.new]
claim never uses Plot.receive except [Watch.tick]
claim never uses Ship.report except [Watch.tick]

// The worked answer replaces your watch only once you've said yes.
claim before session.take_over_answer() { dialog.confirm returned true }

view Page() {
  var listener = shortcuts.Listener()

  <main
    class="console dark"
    class.replaying={session.is_replaying}
    on.keydown={if @listener.press(event, commands.all) is some(chosen) { commands.run(chosen) }}
  >
    <Bar/>
    <Chart/>
    <div class="sidebar">
      if session.note is some(note) { <p class="link-note" role="alert">{note}</p> }
      if session.is_replaying { <Debrief/> }
      <Encounters/>
      if desk.contact is some(contact) {
        <ShipCard contact={contact}/>
      } else if not session.is_replaying {
        <Briefing/>
      }
    </div>
    <div class="under">
      if session.is_replaying { <Timeline/><Radio/> } else { <Radio/><Legend/> }
    </div>
    <dialog.ConfirmDialog/>
    <toasts.ToastList/>
  </main>
}
