# Skerrow Traffic

A vessel traffic console for an invented strait. You stand a half-hour watch, and try to keep every ship 500 m from every other, knowing only what their late and uneven reports tell you. It's a web page with no server, written in Stet. Stet's pages are experimental, and this one has been tried only in Chromium.

    stet run --watch    # serves it at http://127.0.0.1:8080
    stet test
    stet prove
    stet build slow/every_advisory.stet && tmp/every_advisory    # takes a few minutes

## Using it

1. **Choose a ship** from the ranked encounters, or on the chart, which pans and zooms.
2. **Try an advisory.** The clock is held meanwhile. Each turn and speed is colored by the verdict that it would get, on the sliders and in a fan ahead of the ship.
3. **Send it, and run the clock.** A ferry responds in 30 seconds and a tanker in two minutes, and some ships never answer. She holds the advisory for the time that you chose, and then rejoins her route. You can also ask a silent ship for her position.
4. **Look at the replay.** It shows when each close pass became foreseeable and why, and where silent ships really were. You can take over again from any moment.

"New watch" offers three watches, each of which plays the same way every time. P runs or pauses, N goes to the next ship in a conflict, and Escape backs out. Nothing is saved, so a reload starts over.

## Choices where the brief is silent

- A **close pass** is under 500 m. A **conflict** is a pass that could be close, once both ships' uncertainty is taken off.
- **Passes** are judged 20 minutes ahead, or until a ship is due to arrive, along the route in her last report. "Clear" says nothing about later passes, or about ships that haven't reported yet.
- **Depth** is judged over those 20 minutes and then over the rest of the advisory, however long it takes and even after the watch ends: until she's back on her route, in harbor or surely off the chart. She's back once she's within 50 m and 10° of her route. The warning "may be short of water" looks as far ahead.
- A few meters can decide whether a ship leaves the chart or makes her harbor, and which way she turns back. So for depth she's also sailed off to the north, south, east and west, by 40 m and 6 m more for each minute since her report. One that only clips a harbor is taken to miss it. If one of them goes another way and finds a shoal, the advisory is too shallow, and that way is drawn too.
- An advisory that leaves an existing conflict in place isn't clear either. One that isn't clear can still be sent, after a question.
- Water is **too shallow** if it leaves under 2 m below the keel, anywhere within her uncertainty and 50 m more. After 20 minutes, that margin widens by 6 m a minute. Past the chart's edge, the depth is taken to be the edge's.
- A patch of uncertainty is an estimate. A ship that changes her plan in silence can be outside it, as happens in the fog, and "Clear" promises nothing for her.
- An **alert** announces a new close pass, or a call that got no answer, for five seconds. Starting a watch, opening the replay and taking over each clear them all. They keep to the room below the chart, and scroll if there are more than fit.
- A pass was **foreseeable** from the start of the warning that then stood unbroken until the ships were too close.

## The rules, and how they're kept

The rules are in site/src/rules/, which knows nothing of the page or of the simulated ships in world/. The proofs cover calls that return, so they don't rule out a panic from an overflow.

| Rule | Proved | Only tested |
|-|-|-|
| Warnings use only reports already received. | The console never holds a report before it's received, and its encounters are worked out from the reports that it holds. Every conflict among their tracks is listed, in order of rank. | That the rank weighs closeness and time sensibly, and the distance and time that are shown. That alerts are cleared when the watch being shown changes. |
| A silent ship stays on the chart, and her uncertainty never shrinks until she reports. | A tick with no report from a ship keeps her last one, and doesn't shrink her uncertainty. She's among the ships to draw until she reports her arrival. An older report never replaces a newer one. | That she and her patch are drawn, and that the patch grows. |
| An advisory is never shown as clear if its track makes another conflict or crosses water too shallow. | If the verdict is "Clear", the track is 500 m plus both ships' uncertainty from every track that it was tried against, even between plotted points. That track, and the rest of the way that was worked out for her, have 2 m under the keel everywhere within her present uncertainty, and 50 m more. A place that's found too shallow is on that way. The tracks to try it against include every charted ship's. | Projecting a track from a report, and looking up a point's depth. That her way is followed far enough, that the other ways she may go are found, and so that the real ship stays afloat. That a ship who hasn't answered counts both as turning and as standing on. That deep water isn't refused. That the page passes in the right ships, and shows the verdict that it gets. |

The simulation, the replay's findings and everything that's drawn are only tested. One test plays each watch with nothing but clear advisories, and ends with no close pass. Others send generated advisories, and check that a ship who follows a clear one stays near its track for 20 minutes, and afloat to the end of her route. slow/every_advisory.stet checks that she stays afloat for every advisory that can be the first call of a watch. A series of advisories to one ship is only sampled.

## The code

In site/src/, rules/ is what the console knows and predicts, world/ is the strait and its real ships, state/ has the page's vars, and chart/ and panels/ have the views.

The page uses Stet's look, icons, data_table, zoomable, dialog, toasts and shortcuts. It leaves out extra/panes, since the chart has a fixed shape and the panels stack on a phone, and tooltips, since a ship's details are on her card, where a finger can reach them too. The radio log and the replay's lanes aren't data tables, since one is a log and the other a drawing.
