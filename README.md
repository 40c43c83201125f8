# Skerrow Traffic

Skerrow Traffic is a vessel traffic console for an invented strait. It's for a trainee watch officer, or anyone who wants to try the job, to practice keeping ships apart.

You stand a half-hour watch, and try to keep every ship 500 m from every other. You never see the ships themselves, but only their late and uneven position reports. The console predicts which ships will pass too close, and lets you try a change of course or speed before you radio it to a ship. Afterward, a replay shows when each close pass could have been foreseen.

## Running it

It's a web page with no server, written in Stet. Run this in the project's folder, and open http://127.0.0.1:8080.

    stet run --watch

Stet's pages are experimental, and this one has been tried only in Chromium.

## Standing a watch

1. **Choose a ship,** from the list of encounters or on the chart, which pans and zooms.
2. **Try an advisory,** which is a course and a speed for her to hold for a few minutes. The console gives its verdict: "Clear", or why not. The sliders, and a fan ahead of the ship, color each setting by the verdict that it would get. The clock is held meanwhile.
3. **Send it, and run the clock.** A ferry responds in 30 seconds and a tanker in two minutes, and some ships never answer. You can also ask a ship for her position.
4. **Look at the replay.** Its debrief says when each close pass became foreseeable and why, and its chart shows where the ships really were.
5. **Switch to the worked answer,** to see the same half hour stood well.

P runs or pauses the clock, N goes to the next ship in danger of a close pass, H hides routine traffic, and Escape backs out. "New watch" offers other watches.

### An example

1. Open http://127.0.0.1:8080/?watch=forenoon. The clock is stopped at 09:00:00. The list's first row says that Aldebaran, a tanker, and Kittiwake, a ferry, will pass 130 m apart in 8 minutes and 50 seconds.
2. Click "Kittiwake" in that row, and then "Try an advisory". You haven't changed anything yet, so the verdict is:

   > **Not clear: close pass**
   >
   > Still 130 m from Aldebaran in 8 min 50 s.

3. Move the Speed slider down to 5 kn, and leave the rest at "Follow her route" and "7 min". The verdict becomes:

   > **Clear**
   >
   > She keeps clear of every charted ship for 20 minutes. She has at least 6.5 m of water until she's back on her route, in harbor or off the chart. This takes every ship to keep her plan, and can't allow for one that hasn't reported yet.

4. Click "Send advisory", and then "Run". At 09:00:30 the radio log says "Will comply", and their row turns "Safe".
5. Click "Skip to replay", which lets the rest of the watch pass without you. The debrief says "2 close passes", where there would have been 3 with nobody on watch. The first is Samson · Hanse Trader, 190 m at 09:16:30:

   > Foreseeable from 09:00:00, 15 min 10 s before they were too close. It was on the list when you came on watch.

6. Click "Go to the warning" and then "Take over from here" to deal with that one too, or click "Worked answer" to see it done.

## The words used below

- A **tick** is 10 seconds, which is the step by which the clock moves.
- A ship's **plan** is the route and speed in her last report, with any advisories that she has taken.
- Her **uncertainty** is how far she may be from where the chart has her. It's drawn as a patch, which grows until she reports again. She's **silent** once her last report is over two minutes old.
- Her **track** is where she's expected to go in the next 20 minutes, if she keeps her plan.
- Her **ways** are that track, and each other path that she may take on the same plan, as when she just misses her harbor, or stops aground. Her **side ways** are those on which she's a little to the north, south, east or west of her track, or sails past a harbor that she only clips.
- A **close pass** is two ships coming within 500 m. A **conflict** is a pass that could be close, once both ships' uncertainty is taken off.
- The **list** has a **row** for each two ships that will pass near each other, marked "Close", "Possible" or "Safe". A "Safe" row is no conflict.
- A **trial** is the console's test of an advisory before it's sent. Its **verdict** has a heading, and lines that give the reasons.

## What's proved, and what's only tested

What's proved holds for any ships, and so in every watch. No rule is left to a check at run time. There are three limits on all of it:

- The proofs are about the console's predictions, and not the real ships. See [What "Clear" doesn't promise](#what-clear-doesnt-promise).
- What the page draws is only tested. So is how a ship moves in one tick, including whether she has then arrived or is back on her route.
- The proofs don't rule out a panic, such as from an overflow.

### Warnings use only reports already received

It's proved that the console never holds a report before it's received, misses none that has been delivered to it, and works out the list from those that it holds. Any two ships that have a conflict, on any of their ways, get a row that isn't "Safe", and the rows are in order of rank. If their tracks make a close pass, the row is "Close". It has the distance, time and place of the first such pass, and is marked as repeated just if another follows. The compiler checks that reports are made and delivered only as the clock ticks.

These things are only tested:

- The ships of a real close pass are listed in time.
- The rank weighs closeness and time sensibly, and two ships have no second row.
- The other rows have the right distance and time, and none of them is "Close".
- Ships come as near as is worked out. The proofs show just that they come no nearer.
- The page shows the right moment of the watch, and clears its alerts when that watch changes.

### A silent ship stays on the chart, and her uncertainty never shrinks until she reports

It's proved that no tick forgets a ship. Unless a newer report has come, the console keeps her last one and doesn't shrink her uncertainty. Until she reports her arrival, she's among the ships to draw, with that report's track and patch, even when routine traffic is hidden. That they're then drawn is only tested.

### An advisory is never shown as clear if it makes another conflict

It's proved that if the verdict is "Clear", each of her ways keeps clear of each way of every charted ship, for 20 minutes or until one of them is reckoned to arrive. That means 500 m plus both ships' present uncertainty, even between ticks. The compiler checks that the ships in a trial always come from a watch.

It's also proved that those ways include each ship's track, her side ways where they leave her uncertainty or outlast her track, and a silent ship's wait at the end of her route. A ship that has taken advice gets a way that stops at each place on her track where she may go aground. Each ship is tried as having taken none of her unanswered advisories, each one, and all, and an advisory counts as unanswered until the console has a report taken since it was due to start.

These things are only tested:

- She also gets a way that stops where she may go aground off her track, or behind her.
- The real ships keep to one of their ways, and so really stay 500 m apart.
- No needless way is added, and a safe pass isn't taken for a conflict.

### Nor is it shown as clear if it crosses water too shallow

It's proved that if the verdict is "Clear", her track has 2 m under the keel everywhere within her present uncertainty, and 50 m more. So have her side ways, until she has arrived, or until 20 minutes have passed and she's back on her route. Since her report, her track has also missed any place where she'd ground, by 40 m and 6 m more for each minute. That all holds whether she has taken none of her unanswered advisories, any one, or all. A place that's found too shallow is on the way that's kept for drawing.

These things are only tested:

- The real ship is afloat, and stays so. She may be farther off those ways than the depth is proved for.
- A way through deep water isn't refused. That's proved only for a single tick's run.
- The list warns of a ship that "may be short of water".

### The verdict says what the trial found

It's proved that a verdict's heading is "Clear" only if its trial is clear. Each setting of a slider or the fan has a mark, in order, which is clear exactly when its own trial is. If the way that a verdict is about comes within 500 m of a ship's track, the verdict has the first such pass, with that ship on her track. Unless the water is too shallow, the heading is "Not clear: close pass" just when that way comes within 500 m of any way of another ship.

These things are only tested:

- Each line is worded rightly, including its "if", the reason for another way and a clear verdict's last sentence. The other lines have the right figures.
- The page shows those marks in the words, the button, the track, the fan and both sliders.
- The advisory that's sent is the one that was tried, and the clock is held meanwhile. The page asks before it sends one that isn't clear.

### A ship in a listed conflict is never hidden

It's proved that hiding keeps both ships of every "Close" or "Possible" row, and every ship during a trial. It keeps just the ships that [Hiding routine traffic](#hiding-routine-traffic) lists.

These things are only tested:

- The page knows who's chosen, awaited or short of water, and whether a trial is open.
- It draws the ships that are kept, and counts the rest.
- The list, the alerts, the verdicts and the debrief are the same with the switch on.

### The replay shows when each close pass became foreseeable

It's proved that each close pass that's found has its entry for the debrief. Its warning is no later than the pass, and no earlier than the end of the same ships' last one.

Finding the close passes is only tested. So are whether there was a warning, its time within those limits, and the reason that's given, including whether an advisory made the pass close.

### The worked answer is one that a trainee could have given

It's proved that each call that its officer decides on goes to a ship in a listed conflict, who has answered every earlier call. An advisory has settings that the page offers, and its trial is clear on the console as it then stands, with any calls that she has just made. Her next call depends only on the reports held and the radio log. The compiler checks that the answer makes no call in any other way. It's also proved that the worked answer replaces your watch only after you've said yes.

These things are only tested:

- Nothing but the clock decides when she looks at the list.
- Switching to the worked answer loses nothing of your watch, and the debrief and taking over show and keep the right things.

### The watches and the real ships are only tested

Every watch has a worked answer with no close pass and no grounding, and every numbered one fits its level. `stet test` checks the named watches' answers and a sample of the numbered watches, and slow/every_watch.stet checks all 2,997. It plays each watch unattended, and then makes the answer's calls again as a trainee would.

One test plays each named watch with nothing but clear advisories, and ends with no close pass. Others send generated series of advisories, clear or not. They check that a real ship who then follows a clear one makes no close pass with a charted ship for 20 minutes, and stays afloat to the end of her route. They leave out the cases that "Clear" doesn't promise.

slow/every_advisory.stet checks that she keeps 2 m under her keel, for every advisory that can be the first call of a named watch or of one watch of each level. Close passes and series of advisories are only sampled. slow/advisory_series.stet tries about 3.8 million clear advisories, in the named watches and 1,500 numbered ones, and checks the list as it goes.

## The rules

SPEC.md is the owner's brief. These are the choices that have been made where it's silent.

### The ways that a ship may go

Passes are judged 20 minutes ahead, on every way that each ship may go. Beside her track, she has these ways:

- A few meters can decide whether she leaves the chart or makes her harbor, whether she's late, and which way she turns back. So her side ways are sailed 40 m off her track, and 6 m more for each minute since her report. On them she misses a harbor that she only clips, and sails on.
- If she's silent, she may be at the end of her route at any time after she's due there.
- If she has taken advice, she may go aground and stop, or may have done so since her report.

A ship holds an advisory for the time that you chose, and then rejoins her route. She's back on it once she's within 50 m and 10° of it.

The list and the replay go by an advisory only once it's answered. In a trial, each ship may have taken none of her unanswered advisories, any one of them, or all, but not just some of them. That goes for the ship being advised too, and for her depth as well. So a trial can be refused for a pass that isn't listed.

### The list and its alerts

- Two ships have one row. If their tracks make a close pass, the row is "Close". A pass ends when they're 500 m apart again, and its time is when they're nearest.
- If their tracks make more than one, the row, its rank, the chart's ring and figures, and the debrief's graph are for the first. While another follows, the row adds ", and again later".
- Any other row is for the ships' nearest pass. So a pass that's only possible can go unshown, where the same ships have a nearer one, or a close one.
- A conflict that takes a ship to leave her track is "Possible", however near it is, and raises no alert.
- An alert announces a close pass, or a call that got no answer, for five seconds. A pass is announced each time that its row turns "Close". So one near 500 m can be announced several times, and a second pass isn't announced if the row stays "Close".
- Starting a watch, opening the replay and taking over each clear all alerts.

### Depth

- Water is too shallow if it leaves under 2 m below the keel, anywhere within her uncertainty and 50 m more. After 20 minutes, that margin widens by 6 m a minute. Past the chart's edge, the depth is taken to be the edge's.
- Depth is judged for 20 minutes, and then until she's back on her route, in harbor or surely off the chart, however long that takes and even after the watch ends. The warning "may be short of water" looks as far ahead.
- If she may have touched bottom since her report, she's short of water "now", and no advisory is clear until she reports again.

### Verdicts

- An advisory isn't clear if any of her ways has a conflict, new or old, or finds water that's too shallow. One that isn't clear can still be sent, after a question.
- A verdict has one line for each ship in conflict. If the way that the verdict is about comes within 500 m of that ship's track, the line gives the first such pass, with no "if", and adds ", and again later" as a row does. Otherwise it gives the nearest conflict on any of that ship's ways. The heading goes by all of those ways.
- If the trouble is on another of her ways than her track, the chart draws that way too. A verdict that speaks of "another way that she may go" says why she may. That way is dashed in white, with a box where she may stop.
- Every clear verdict ends with "This takes every ship to keep her plan, and can't allow for one that hasn't reported yet."

### What "Clear" doesn't promise

A clear advisory can still end badly, in three cases.

- **A ship changes her plan in silence,** as happens in the fog. She can then be outside her patch, and make a close pass or go aground. A patch is only an estimate, and a ship that has gone aground or missed her harbor can be outside it too, until she reports.
- **A ship hasn't reported yet,** so the advised ship may make a close pass with her. A track near a harbor or a lane's entry, where one may appear, gets no special warning.
- **The close pass is over 20 minutes off,** which is farther than passes are judged.

### The chart and the page

- A pass's figures keep off ships' names wherever there's room within about 50 pixels of the pass. Where it's easy, they also keep off each other, the ships' symbols, the fan and the place names.
- "Too shallow" keeps off the place names.
- A number stays on the same line as its unit.
- Alerts keep to the room below the chart, and scroll if there are more than fit.

### Hiding routine traffic

The switch "Hide routine traffic", above the chart, leaves out the ships that need nothing from you, and counts them. A hidden ship's symbol, name, line and patch all go, and so does her "really here" in the replay. Nothing else changes, and the names in a "Safe" row still choose their ships. The switch is off when the page opens, and isn't in the address. It stays as set through a new watch, the replay, the worked answer and taking over.

No ship is hidden while an advisory is being tried. Otherwise a ship is drawn if any of these is true, going by the watch and the time that are shown:

- She's in a listed conflict.
- She's the chosen ship.
- You're waiting for her answer, or she has answered an advisory that hasn't run out. A later advisory that she answers replaces the earlier one.
- She's aground, or "may be short of water".
- She's silent.

### The replay and its debrief

- A pass was foreseeable from the start of the warning that then stood unbroken until the ships were too close. A warning is of two ships, so it still stands if an advisory only moves their pass.
- If they pass twice, the second warning starts no earlier than the end of the first pass. If it starts just then, the reason is "That's when their last close pass ended."
- If their row turned "Close" during the warning as a ship answered your advisory, and wouldn't have without it, the reason reads "It became close at 16:01:20, when Wayfarer took your advisory." That replaces any other reason, and is for the last time that it happened. "Without it" still has the fresh position that she gave in her answer.
- If both ships answered at once, that reason names the one whose advisory it took. It names the first of the pair if it took both, or if either would have done.
- You can take over your own watch again from any moment. That asks nothing, drops the calls that you made after it, and keeps any made at that very time.

### The worked answer

Every replay has a switch to the worked answer, which is the same half hour with no close pass and no grounding. Its debrief lists each call, and the conflict that it was for.

- Its officer has only the reports received, the radio log, position requests and the settings that the page offers.
- She looks at the list every 30 seconds, and acts on a close pass within 12 minutes or a possible one within 6. She asks a silent ship for her position first. If the pass is under 650 m, she sends the gentlest clear advisory of a spread of settings, to either ship.
- Each advisory goes to a ship in a listed conflict, and is "Clear" when sent. A ship that has failed to answer gets no further advisory.
- It's a good answer, and not the best. You may do it with fewer advisories, and she also deals with passes that would come after the watch.
- Switching keeps the time shown, and loses nothing of your watch. Taking over the worked answer asks first, since it replaces your watch, and its calls up to that moment become yours.

### The watches

There are three named watches and 2,997 numbered ones, and each plays the same way every time. A numbered watch is a level and a whole number from 1 to 999. Any other number is refused, with the reason.

| Level | Ships | Close passes if left alone | Trouble |
|-|-|-|-|
| Light | 7–9 | 2–3 | All answer, and none goes silent. |
| Busy | 11–14 | 4–7 | At least two never answer, and none goes silent. |
| Murky | 8–10 | 3–5 | All answer. At least three go silent for five minutes or more, and one changes her plan meanwhile. |

- If a numbered watch is left alone, no ship grounds, no close pass begins in the first five minutes, and each is foreseeable at least three minutes before it begins.
- At least half of its ships are on the chart at the start. Their names are unique within the watch, and neither a name nor the briefing says who will be silent or won't answer.
- The address names the watch, as in `?watch=busy-417` or `?watch=ferry-hour`. Capitals and leading zeros don't matter. One that names no real watch opens Forenoon, and says why.
- Nothing is saved, so opening or reloading an address starts its watch afresh. Choosing a watch replaces the address, so Back doesn't return to the last one.

## Working on the code

    stet test
    stet prove
    stet build slow/every_watch.stet && tmp/every_watch      # each of these takes a few minutes
    stet build slow/every_advisory.stet && tmp/every_advisory
    stet build slow/advisory_series.stet && tmp/advisory_series

**Run slow/every_watch.stet after any change to the rules, the officer or the ships.** A number has many random deals of ships, and site/src/world/deals.txt has the first that passed vetting.stet, so such a change could leave a watch unfit. A change to the dealer or the routes changes the watches behind links that have been handed out, and a test notices that.

| Folder in site/src/ | What it has |
|-|-|
| rules/ | What the console knows and predicts. It knows nothing of the page or of the real ships. |
| world/ | The strait, its routes, its real ships, the watches, the debrief's findings and the worked answer's officer |
| state/ | The page's vars |
| chart/ and panels/ | The views |

Most tests are beside the file that they test. Those that follow the real ships are in world/clear_advisories.tests and world/listed_passes.tests, and share world/hindsight.stet with slow/. The other shared helpers are in steps.tests for the page, rules/samples.tests for the rules, and world/sample_watches.tests for whole watches. At the top of the project, proofs/found/ keeps the proofs that took `stet prove` a long search.

When last timed, a watch opened in about 0.2 s, and the slowest worked answer in 0.5 s. With the processor at a quarter of its speed, that one took about 2 s.

The page uses Stet's look, icons, data_table, zoomable, dialog, toasts and shortcuts. It leaves out extra/panes, since the chart has a fixed shape and the panels stack on a phone, and tooltips, since a ship's details are on her card, where a finger can reach them too. The radio log, the worked answer's calls and the replay's lanes aren't data tables, since two are logs and the other a drawing. The replay's switch isn't widgets/tabs, since it changes the whole console and not one panel.
