# Skerrow Traffic

A vessel traffic console for an invented strait. You stand a half-hour watch, and try to keep every ship 500 m from every other, knowing only what their late and uneven reports tell you. It's a web page with no server, written in Stet. Stet's pages are experimental, and this one has been tried only in Chromium.

    stet run --watch    # serves it at http://127.0.0.1:8080
    stet test
    stet prove
    stet build slow/every_advisory.stet && tmp/every_advisory      # each takes a few minutes
    stet build slow/advisory_series.stet && tmp/advisory_series
    stet build slow/every_watch.stet && tmp/every_watch

## Using it

1. **Choose a ship** from the ranked encounters, or on the chart, which pans and zooms.
2. **Try an advisory.** The clock is held meanwhile. Each turn and speed is colored by the verdict that it would get, on the sliders and in a fan ahead of the ship.
3. **Send it, and run the clock.** A ferry responds in 30 seconds and a tanker in two minutes, and some ships never answer. She holds the advisory for the time that you chose, and then rejoins her route. You can also ask a silent ship for her position.
4. **Look at the replay.** It shows when each close pass became foreseeable and why, and where silent ships really were. You can take over again from any moment. That asks nothing, drops the calls that you made after it, and keeps any made at that very time.
5. **Switch to the worked answer,** to see the same half hour stood well. Its debrief lists each call and the conflict that it was for.

"New watch" offers three named watches and 2,997 numbered ones, each of which plays the same way every time. P runs or pauses, N goes to the next ship in a conflict, H hides routine traffic, and Escape backs out. Nothing is saved, so a reload starts the same watch over.

## Hiding routine traffic

The switch "Hide routine traffic", above the chart, leaves out the ships that are in no conflict and need nothing from you, and counts them. It changes only what the chart draws. It's off when the page opens, isn't in the address, and stays as set through a new watch, the replay, the worked answer and taking over.

These ships are never hidden, going by the watch and the time that are shown:

- One in a listed conflict. A "Safe" row is no conflict, and its names still choose their ships.
- The chosen ship, and every ship while an advisory is being tried.
- One whose answer you're waiting for, or who has answered an advisory that hasn't run out. A later advisory that she answers replaces the earlier one.
- One that's aground, or "may be short of water".
- **One that's silent,** with no report for over two minutes.

A hidden ship's symbol, name, line and patch all go, and so does her "really here" in the replay.

## Numbered watches and worked answers

A **numbered watch** is a level and a whole number from 1 to 999, and is always the same. Any other number is refused, with the reason.

| Level | Ships | Close passes if left alone | Also |
|-|-|-|-|
| Light | 7–9 | 2–3 | All answer, and none goes silent. |
| Busy | 11–14 | 4–7 | At least two never answer. |
| Murky | 8–10 | 3–5 | At least three go silent for five minutes or more, and one changes her plan meanwhile. |

- Left alone, no ship grounds, no close pass begins in the first five minutes, and each is foreseeable at least three minutes before it begins.
- Names are unique within a watch. Neither a name nor the briefing says who will be silent or won't answer. At least half of the ships are on the chart at the start. Nobody goes silent in a Busy watch, and everyone answers in a Murky one.
- The **address** names the watch, as in `?watch=busy-417` or `?watch=ferry-hour`, and opening or reloading it starts that watch afresh. One that names no real watch opens Forenoon, and says why. Capitals and leading zeros don't matter. Choosing a watch replaces the address, so Back doesn't return to the last one.

Every replay has a switch to the **worked answer**, which is the same half hour with no close pass and no grounding.

- Its officer has only the reports received, the radio log, position requests and the settings that the page offers.
- Each advisory goes to a ship in a listed conflict, and is "Clear" when sent. A ship that has failed to answer gets no further advisory.
- She looks at the list every 30 seconds, and acts on a close pass within 12 minutes or a possible one within 6. She asks a silent ship for her position first. If the pass is under 650 m, she sends the gentlest clear advisory of a spread of settings, to either ship. It's a good answer, and not the best: you may do it with fewer advisories, and she also deals with passes that would come after the watch.
- Switching keeps the time shown, and loses nothing of your watch. Taking over the worked answer asks first, since it replaces your watch, and its calls up to that moment become yours.

## Choices where the brief is silent

- A **close pass** is under 500 m. A **conflict** is a pass that could be close, once both ships' uncertainty is taken off.
- Two ships have **one row**. If their expected tracks come within 500 m more than once, the row, its rank, the chart's ring and figures, and the debrief's graph are for the first of those passes. A pass ends when they're 500 m apart again, and its time is when they're nearest. While another follows, the row adds ", and again later".
- Any other row is for the ships' nearest pass. So a pass that's only possible can go unshown, where the same ships have a nearer one, or a close one.
- **Passes** are judged 20 minutes ahead, along the route in a ship's last report. "Clear" says nothing about later passes, or about ships that haven't reported yet. A track near a harbor or a lane's entry, where one may appear, gets no special warning.
- Passes are judged on **every way** that each ship may go. A conflict that takes one of them to leave her expected track is listed as "Possible", however near it is, and raises no alert.
  - A ship may be late, or just miss her harbor and sail on, as below.
  - A ship that's been silent for over two minutes may be at the end of her route at any time after she's due there.
  - A ship that has taken advice may go aground and stop, or may have since her report.
- The list and the replay go by an advisory only once it's answered. In a trial, a ship may have taken none of her **unanswered advisories**, any one of them, or all, but not just some of them. So a trial can be refused for a pass that isn't listed. That goes for the ship being advised too, and for her depth as well.
- **Depth** is judged over those 20 minutes and then over the rest of the advisory, however long it takes and even after the watch ends: until she's back on her route, in harbor or surely off the chart. She's back once she's within 50 m and 10° of her route. The warning "may be short of water" looks as far ahead. If she may have touched bottom since her report, she's short of water "now", and no advisory is clear until she reports again.
- A few meters can decide whether a ship leaves the chart or makes her harbor, and which way she turns back. So she's also sailed off to the north, south, east and west, by 40 m and 6 m more for each minute since her report. One that only clips a harbor is taken to miss it. If one of them goes another way and finds a shoal or another ship, the advisory isn't clear, and that way is drawn too.
- A verdict has **one line for each ship** in conflict. If the way that the verdict is about comes within 500 m of that ship's expected track, the line gives the first such pass, with no "if", and adds ", and again later" as a row does. Otherwise it gives the nearest conflict on any of that ship's ways. The heading goes by all of those ways.
- A verdict that speaks of **another way** that she may go says why she may, and that way is drawn dashed in white, with a box where she may stop.
- Every clear verdict ends with "This takes every ship to keep her plan, and can't allow for one that hasn't reported yet."
- An advisory that leaves an existing conflict in place isn't clear either. One that isn't clear can still be sent, after a question.
- Water is **too shallow** if it leaves under 2 m below the keel, anywhere within her uncertainty and 50 m more. After 20 minutes, that margin widens by 6 m a minute. Past the chart's edge, the depth is taken to be the edge's.
- A patch of uncertainty is an estimate. A ship that changes her plan in silence can be outside it, as happens in the fog, and "Clear" promises nothing for her. One that has gone aground or missed her harbor can be outside it too, until she reports.
- An **alert** announces a close pass, or a call that got no answer, for five seconds. A pass is announced each time that its row turns "Close". So one near 500 m can be announced several times, and a second pass isn't if the row stays "Close". Starting a watch, opening the replay and taking over each clear all alerts. They keep to the room below the chart, and scroll if there are more than fit.
- A number stays on the same line as its unit, and "Too shallow" keeps off the chart's place names. A pass's figures keep off ships' names wherever there's room within about 50 pixels of the pass. Where it's easy, they also keep off each other, the ships' symbols, the fan and the place names.
- A pass was **foreseeable** from the start of the warning that then stood unbroken until the ships were too close. A warning is of two ships, so it still stands if an advisory only moves their pass. If they pass twice, the second warning starts no earlier than the end of the first pass. If it starts just then, the reason is "That's when their last close pass ended."
- If a pair turned "Close" during that warning as a ship answered **your advisory**, and wouldn't have without it, the reason reads "It became close at 16:01:20, when Wayfarer took your advisory." That replaces any other reason, and is for the last time that it happened. "Without it" still has the fresh position that she gave in her answer. If both ships answered at once, it names the one whose advisory it took, or the first of the pair if it took both or either would have done.

## The rules, and how they're kept

The rules are in site/src/rules/, which knows nothing of the page or of the simulated ships in world/. No rule is left to a check at run time. These limits apply to all the rules below:

- **They're about the console's predictions, and not the real ships.** A "Clear" advisory can still end in a close pass or a grounding if a ship changes her plan in silence. It can also lead to a close pass with a ship that hasn't reported yet, or to one that's over 20 minutes off. The tests of clear advisories leave those cases out, and REVIEWS.md has an example of each.
- Two things are only tested: what the page draws, and how a ship moves in one 10-second tick, including whether she has then arrived or is back on her route.
- The proofs don't rule out a panic, such as from an overflow.

A ship's **track** is where she's expected to go, and her **ways** are that track and the others that she may take. Her **side ways** are those sailed off to the north, south, east and west, or past a harbor that she only clips.

**Warnings use only reports already received.**
- Proved: The console never holds a report before it's received, and misses none that has been delivered to it. The list is worked out from the reports that it holds. Any two ships that have a conflict, on any of their ways, get a row that isn't "Safe", and the rows are in order of rank. If their expected tracks come within 500 m, they get a "Close" row with the distance, time and place of the first such pass, which is marked as repeated just if another follows. The compiler checks that reports are made and delivered only as the watch's clock ticks.
- Only tested: That the ships of a real close pass are listed in time. That the rank weighs closeness and time sensibly, and that two ships have no second row. The distance and time of the other rows, and that none of those is "Close". That the ships come as near as is worked out, since the proofs show just that they come no nearer. That the page shows the right moment of the watch, and clears its alerts when that watch changes.

**A silent ship stays on the chart, and her uncertainty never shrinks until she reports.**
- Proved: No tick of a watch forgets a ship. Unless a newer report has come, it keeps her last one and doesn't shrink her uncertainty. She's among the ships to draw, with that report's track and patch, until she reports her arrival. Hiding routine traffic never takes her out of them.
- Only tested: That she and her patch are drawn.

**An advisory is never shown as clear if its track makes another conflict.**
- Proved: If the verdict is "Clear", each of her ways keeps clear of each way of every charted ship, for 20 minutes or until one of them is reckoned to arrive. That means 500 m plus both ships' present uncertainty, even between plotted points. The compiler checks that the ships in a trial always come from a watch.
- Proved: Those ways include each ship's track, her side ways where they leave her uncertainty or outlast her track, and a silent ship's wait at the end of her route. Each ship is tried as having taken none of her unanswered advisories, each one, and all. An advisory counts as unanswered until the console has a report taken since it was due to start.
- Proved in part: A ship that has taken advice also gets a way that stops at each place where she may go aground. That's proved for places ahead on her track, and only tested for those off it or behind her.
- Only tested: That the real ships keep to one of those ways, and so really stay 500 m apart. That no needless way is added, and that a safe pass isn't taken for a conflict.

**Nor if its track crosses water too shallow.**
- Proved: If the verdict is "Clear", her track has 2 m under the keel everywhere within her present uncertainty, and 50 m more. So have her side ways, until she has arrived, or until 20 minutes have passed and she's back on her route. Since her report, her track has also missed any place where she'd ground, by 40 m and 6 m more for each minute. That all holds whether she has taken none of her unanswered advisories, any one, or all. A place that's found too shallow is on the way that's kept for drawing.
- Only tested: That the real ship is afloat, and stays so, since she may be farther off those ways than the depth is proved for. That a way through deep water isn't refused, which is proved only for a single tick's run. The warning "may be short of water".

**Showing the verdict.**
- Proved: A verdict's label is "Clear" only if its trial is clear. Each setting of a slider or the fan has a mark, in order, which is clear exactly when its own trial is.
- Proved: If the way that a verdict is about comes within 500 m of a ship's expected track, the verdict has the first such pass, with that ship on her track. Unless the water is too shallow, its heading is "close pass" just when that way comes within 500 m of any way of another ship.
- Only tested: The wording of each line, including its "if" and a clear verdict's last sentence, and the figures of the other lines. The reason that's given for another way. That the page draws those marks, in the words, the button, the track, the fan and both sliders. That the advisory that's sent is the one that was tried, and that the clock is held meanwhile. That the page asks before sending one that isn't clear.

**A ship in a listed conflict is never hidden, and the switch changes only what the chart draws.**
- Proved: Hiding keeps both ships of every "Close" or "Possible" row, and every ship during a trial. It keeps just the ships that "Hiding routine traffic" lists.
- Only tested: Working out who's chosen, awaited or short of water, and whether a trial is open. That the page draws the ships that are kept, and counts the rest. That the list, the alerts, the verdicts and the debrief are the same with the switch on.

**The replay shows when each close pass became foreseeable.**
- Proved: Each close pass that's found has a finding. Its warning is no later than the pass, and no earlier than the end of the same ships' last one.
- Only tested: Finding the close passes, the time of each warning within those limits, whether there was one, and the reason that's given, including whether an advisory made the pass close.

**The worked answer is one that a trainee could have given.**
- Proved: Each call that the officer decides on goes to a ship in a listed conflict, who has answered every earlier call. An advisory has settings that the page offers, and its trial is clear on the console as it then stands, with any calls that she has just made. Her next call depends only on the reports held and the radio log: two watches that agree on those get the same one. The compiler checks that the answer makes no call in any other way. Taking over the worked answer happens only after you've said yes.
- Only tested: That nothing but the clock decides when she looks. That switching to the worked answer loses nothing of your watch, and what the debrief and taking over show and keep.

**Every watch has a worked answer with no close pass and no grounding, and a numbered one fits its level.**
- Only tested, but for every watch. A number has many random deals, and site/src/world/deals.txt has the first that passed vetting.stet. That plays the watch unattended, and then makes the answer's calls again as a trainee would. `stet test` vets the named watches' answers and a sample of the numbered watches, and slow/every_watch.stet vets all 2,997.
- So **run slow/every_watch.stet after any change to the rules, the officer or the ships.** A change to the dealer changes the watch behind every link, and a test notices that.
- Here a watch opens in about 0.2 s, and the slowest worked answer in 0.5 s. With the processor at a quarter of its speed, that one takes about 2 s.

The proofs of the brief's three rules hold for any ships, and so in every numbered watch.

The simulation is only tested. One test plays each named watch with nothing but clear advisories, and ends with no close pass. Others send generated series of advisories, clear or not, and check that a real ship who then follows a clear one makes no close pass with a charted ship for 20 minutes, and stays afloat to the end of her route. slow/every_advisory.stet checks that she keeps 2 m under her keel for every advisory that can be the first call of a named watch, or of one watch of each level. Close passes and series are only sampled, and slow/advisory_series.stet tries about 3.8 million clear advisories for passes, in the named watches and 1,500 numbered ones, and checks the list as it goes.

## The code

In site/src/, rules/ is what the console knows and predicts, world/ is the strait, its real ships, the watches and the worked answer's officer, state/ has the page's vars, and chart/ and panels/ have the views. proofs/found/ keeps the proofs that took `stet prove` a long search.

The page uses Stet's look, icons, data_table, zoomable, dialog, toasts and shortcuts. It leaves out extra/panes, since the chart has a fixed shape and the panels stack on a phone, and tooltips, since a ship's details are on her card, where a finger can reach them too. The radio log, the worked answer's calls and the replay's lanes aren't data tables, since two are logs and the other a drawing. The replay's switch isn't widgets/tabs, since it changes the whole console and not one panel.
