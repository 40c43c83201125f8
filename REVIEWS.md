# Reviews

## 2027-01-09, at 99f7248

One bug, and three gaps for the owner to decide. Each was seen on the page, in Chromium.

### Bug: a close pass that's about to happen isn't shown, if the same two ships pass closer later

**Input.** Open `?watch=busy-485`. At 16:00:00, send Lodestar 10° to port at 3 kn for 7 minutes, by "Send anyway". Run to 16:04:10.

**The right answer.** Freyja and Lodestar will be within 500 m in one minute, and 230 m apart in 3:30. The list should say so, and rank that first, since SPEC.md has it rank "by how close and how soon". The console can see this pass: at 16:02:00 its row read "230 m, 5:40", and was first. README.md also had it as proved that every conflict is listed.

**What it did.** Their only row reads "Close, 180 m, 19:50", and is the last of six conflicts. The ring and figures on the chart are at that later pass, and nothing marks the one that's coming. At 16:07:40, when they're 230 m apart, the row reads "20 m, 19:10". So the officer is told that there are 19 minutes in hand. The debrief then counts both passes, at 16:07:40 and 16:26:50, and says that the first was foreseeable from 16:00:00.

A verdict does the same. In Ferry hour at 17:08:40, try Mistral 25° to starboard at 3 kn for 10 minutes. Of Goliath it says only "Still 150 m from Goliath in 19 min 10 s". Send it, and they pass at 340 m at 17:13:20, when their row reads "150 m, 14:30". Neither advisory was called "Clear".

### For the owner: "Clear" advisories that end badly

README.md names each of these gaps, but the verdict doesn't warn of them. Each input is the watch's only call, and reads "Clear".

1. **A ship changes her plan in silence.** In Fog at 03:00:00, send Girl Morag 25° to port at 9 kn for 7 minutes. She isn't silent yet, and the verdict says "She has at least 5.8 m of water until she's back on her route". She answers, and goes aground at 03:11:20, which she doesn't if left alone. "May be short of water" shows from 03:03:40. In Murky 499 at 05:03:50, send Pegasus 30° to port at 13 kn for 7 minutes. The verdict says "She keeps clear of every charted ship for 20 minutes", and she passes 50 m from silent Calypso at 05:08:30. Should the verdict say that it takes each ship to keep her plan?
2. **A ship hasn't reported yet.** In Ferry hour at 17:00:00, send Saga Pearl 20° to port at 19 kn for 10 minutes. That takes her into the lane where Lisboa enters the chart. They pass at 60 m at 17:10:30, and are listed only 20 seconds before. Of some 117,000 random clear advisories, about 10,900 new close passes were with such a ship. Should a track that meets a lane's entry or a harbor get a warning?
3. **The pass is just over 20 minutes off.** In Fog at 03:00:00, send Nordlys 80° to port at 4 kn for 10 minutes. Her answer at 03:02:00 puts a new conflict on the list, and she passes 100 m from Okhotsk at 03:21:40. The debrief says "That's when Nordlys took your advisory". SPEC.md sets no time limit on "creates another conflict". Should passes be judged until she's back on her route, as depth is?

### Also tried, with nothing found

- **On the page:** 3,600 random steps at five window sizes, through trials, zooming, hiding, the replay, the worked answer and taking over. Nothing panicked, no ship in a conflict was hidden, the fan, sliders and button agreed with the verdict, and no figures lay under a name. Also the keys inside dialogs and on sliders, 13 odd addresses, and silent ships' patches at every tick of Fog.
- **Heavy use:** every ship of Busy 999 advised up to four times, and eight unanswered advisories to one silent ship. The slowest trial or debrief took about a second.
- **Against the real ships:** apart from the three gaps, none of those 117,000 clear advisories made a new close pass or a grounding. In 6,000 watches with series of random advisories, 258,000 clear ones all kept 2 m under the keel, leaving out ships that change their plan. Every ship that grounded had been shown as short of water.
- slow/every_watch.stet finds all 2,997 numbered watches fit.

## 2027-01-09, second review, at d84ca32

This one looked at what the verdict and the debrief say, and at the built page under a real mouse, touch and keys. Three bugs, and three things for the owner to decide. Each was seen on the page, in Chromium. None makes an unsafe advisory read "Clear". The code hasn't changed since the review above, so its bug stands too.

### Bug 1: a verdict says that a close pass takes the other ship to stop or turn, when it doesn't

**Input.** Open `?watch=light-375`. At 11:00:00, try Fulmar 25° to starboard at 2 kn for 4 minutes.

**The right answer.** She comes within 500 m of Deneb even if Deneb keeps to her track, and the verdict should say so. The list does, once she has answered: "Close, 430 m".

**What it did.** Under "Not clear: close pass", its only line is "Still 300 m from Deneb in 17 min 50 s, if that ship stops or turns". So the officer is told that all is well if Deneb carries on. Send it, and Deneb does carry on, and they pass at 480 m at 11:03:50 and 420 m at 11:09:50.

This isn't only the first review's bug, since it also happens with a single pass. In Ferry hour at 17:16:30, try Baltic Wren "Follow her route" at 19 kn for 7 minutes. It says "New: 250 m from Thalassa in 19 min 20 s, if that ship stops or turns". Send it, and at 17:18:00 that pass is listed as "Close, 430 m, 17:30", with no "if". Some 660,000 random trials gave 2,160 such lines.

### Bug 2: the debrief blames old reports, or the 20-minute limit, for a pass that your advisory made

**Input.** Open `?watch=busy-570`. At 16:00:00, send Wayfarer 65° to port at 18 kn for 4 minutes, by "Send anyway". Skip to the replay, and open "Wayfarer · Lyra, 400 m at 16:03:20".

**The right answer.** "That's when Wayfarer took your advisory", as it says of other such passes. Left alone, these two make no close pass. Their row reads "Safe, 660 m" at 16:01:10, and "Close, 400 m" at 16:01:20, when she answers. README.md has the replay show "when each close pass became foreseeable and why".

**What it did.** "Foreseeable from 16:01:20, 1 min 20 s before they were too close. By then the reports were too old to rule it out." At that time their cards give the reports' ages as 0 s and 40 s.

In Light 297 at 11:08:00, send Ulysses 10° to starboard at 5 kn for 7 minutes. She passes 170 m from Rigel, which she doesn't if left alone. The debrief says "Foreseeable from 11:09:10, 7 min before they were too close. That's when it came within the console's 20 minutes." But the pass was then under 9 minutes off, and was first listed as "Close" at 11:09:20, when she answered. Either way, the trainee isn't told that it was her own doing.

### Bug 3: "They hadn't drawn clear" is said of ships that were over 2 km apart

**Input.** Open `?watch=busy-157`. At 16:07:10, send Redshank 90° to port at 9 kn for 4 minutes, by "Send anyway". Skip to the replay, and open "Capella · Redshank, 260 m at 16:29:10".

**The right answer.** A reason that's true. After their pass at 16:08:30 they draw well clear, and at 16:16:40 the chart has them 2,390 m apart. The time of the warning is as README.md says.

**What it did.** "Foreseeable from 16:10:10, 15 min 50 s before they were too close. They hadn't drawn clear since their last close pass." It gave that reason 66 times in some 81,000 close passes, and in 21 of them the real ships had been over 1 km apart. One needs no call at all: Resolute · Capella's second pass in Murky 263.

### For the owner

1. **A pass that you made can be dated from the handover.** README.md lets a warning stand "if an advisory only moves their pass", but it also stands when there was no close pass to move. In Busy 620, Altair and Ulysses start as "Possible, 620 m", and make none if left alone. At 16:00:00, send Ulysses 65° to port at 18 kn for 10 minutes. They pass at 100 m, and the debrief says only "It was on the list when you came on watch". Should it name the advisory too?
2. **Taking over your own watch drops your later calls with no question, and no way back.** At the end of a watch, "Run" goes back to the start, so "Run" and then "Take over from here" loses nearly the whole watch. Taking over the worked answer does ask. And a call made at the very start can't be dropped by taking over, since there's no earlier moment. Should it ask when calls would go, and should it drop those made at the time shown?
3. **One pass can be announced as new again and again.** Run Busy 962 and make no call. "Close pass ahead: Wayfarer and Talisman" comes up seven times by 16:11:30, all for their one pass, of 490 m at 16:20:40. Four of the 3,000 watches announce a pair over three times if left alone. Should a pass be announced once, until it has been safe?

### Also tried, with nothing found

- **All 2,997 numbered watches in the browser,** since slow/every_watch.stet vets them only as a native program. Left alone, each has the same close passes as it has natively, at the same times and distances. Each worked answer is "A clean watch", and the slowest took about half a second. The heap stayed under 100 MB through 999 watches in one tab.
- **Mouse and touch,** at five window sizes: the fan's wedges, and a double click or tap on each button that tries, sends, asks, skips, takes over or opens "New watch". Nothing was sent twice or lost. Two quick taps on the fan do zoom the chart.
- **The browser's own controls:** Back and Forward, with and without its page cache, and the shortcuts with Ctrl, Alt or Command held.
- **Stale views:** in 25 watches, a moment reached through "New watch", seeking and switching replays was drawn just as it is in a fresh page.
- Left alone, no watch lists more than 18 rows, so the list never needs a second page.
