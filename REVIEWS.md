# Reviews

## 2027-01-09, at 99f7248

One bug, and three gaps for the owner to decide. Each was seen on the page, in Chromium.

### Bug: a close pass that's about to happen isn't shown, if the same two ships pass closer later

**Input.** Open `?watch=busy-485`. At 16:00:00, send Lodestar 10° to port at 3 kn for 7 minutes, by "Send anyway". Run to 16:04:10.

**The right answer.** Freyja and Lodestar will be within 500 m in one minute, and 230 m apart in 3:30. The list should say so, and rank that first, since SPEC.md has it rank "by how close and how soon". The console can see this pass: at 16:02:00 its row read "230 m, 5:40", and was first. README.md also had it as proved that every conflict is listed.

**What it did.** Their only row reads "Close, 180 m, 19:50", and is the last of six conflicts. The ring and figures on the chart are at that later pass, and nothing marks the one that's coming. At 16:07:40, when they're 230 m apart, the row reads "20 m, 19:10". So the officer is told that there are 19 minutes in hand. The debrief then counts both passes, at 16:07:40 and 16:26:50, and says that the first was foreseeable from 16:00:00.

A verdict does the same. In Ferry hour at 17:08:40, try Mistral 25° to starboard at 3 kn for 10 minutes. Of Goliath it says only "Still 150 m from Goliath in 19 min 10 s". Send it, and they pass at 340 m at 17:13:20, when their row reads "150 m, 14:30". Neither advisory was called "Clear".

### For the owner: "Clear" advisories that end badly

README.md names each of these gaps, but the verdict doesn't warn of them. Each input is the watch's only call, and reads "Clear".

1. **A ship changes her plan in silence.** In Fog at 03:00:00, send Girl Morag 25° to port at 9 kn for 7 minutes. She isn't silent yet, and the verdict says "She has at least 5.8 m of water until she's back on her route". She answers, and goes aground at 03:11:20, which she doesn't if left alone. "May be short of water" shows from 03:03:40. In Murky 499 at 05:03:50, send Pegasus 30° to port at 13 kn for 7 minutes. The verdict says "She keeps clear of every charted ship for 20 minutes", and she passes 50 m from silent Calypso at 05:08:30. Should the verdict say that it takes each ship to keep her plan?
2. **A ship hasn't reported yet.** In Ferry hour at 17:00:00, send Saga Pearl 20° to port at 19 kn for 10 minutes. That takes her into the lane where Lisboa enters the chart. They pass at 60 m at 17:10:30, and are listed only 20 seconds before. Of some 117,000 random clear advisories, about 10,900 new close passes were with such a ship. Should a track that meets a lane's entry or a harbor get a warning?
3. **The pass is just over 20 minutes off.** In Fog at 03:00:00, send Nordlys 80° to port at 4 kn for 10 minutes. Her answer at 03:02:00 puts a new conflict on the list, and she passes 100 m from Okhotsk at 03:21:40. The debrief says "That's when Nordlys took your advisory". SPEC.md sets no time limit on "creates another conflict". Should passes be judged until she's back on her route, as depth is?

### Also tried, with nothing found

- **On the page:** 3,600 random steps at five window sizes, through trials, zooming, hiding, the replay, the worked answer and taking over. Nothing panicked, no ship in a conflict was hidden, the fan, sliders and button agreed with the verdict, and no figures lay under a name. Also the keys inside dialogs and on sliders, 13 odd addresses, and silent ships' patches at every tick of Fog.
- **Heavy use:** every ship of Busy 999 advised up to four times, and eight unanswered advisories to one silent ship. The slowest trial or debrief took about a second.
- **Against the real ships:** apart from the three gaps, none of those 117,000 clear advisories made a new close pass or a grounding. In 6,000 watches with series of random advisories, 258,000 clear ones all kept 2 m under the keel, leaving out ships that change their plan. Every ship that grounded had been shown as short of water.
- slow/every_watch.stet finds all 2,997 numbered watches fit.
