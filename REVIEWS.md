# Reviews

## 2027-01-09, at bebbd0c

I found no wrong figure, no unsafe advice, no panic, and no lost data beyond what README.md admits. There's one small bug.

### What I tried

I drove the built page in Chromium, on its real clock.

- **36 random sessions** over the three pours, mixing the clock, blankets, sliders, trouble, limits, steps and suggestions. I worked out the three counts, the cleared minutes, the gaps and breaches, the maturity, and the Days rows and their colors again from the CSV and the diary, and they always agreed. Reloads gave back the same figures and lines, the advice came at the earliest time, and following it never logged a breach.
- **Doing things twice or at once:** double clicks at widths from 360 to 1,400, sliders dragged by mouse and touch while a plan ran, two questions at once, and two tabs.
- **Odd and large input:** odd text in both forms, 225 gaps and breaches over nine pages, and full storage, which gets a warning.
- **1,134 suggestions,** through the rules' code, over pours, blankets, flows and limits. None panicked, and the longest needed 430 frames, or about seven seconds.

### Bugs

1. **A suggestion can be dropped with no notice** (minor: the pour and the plan are unharmed).
   - Input: in a new spring pour, set the flow to 40 L/min, the spread to 30 °C and the coolest to 11 °C, and add the step Day 5, 08:00, 40 L/min at 20 °C. Press "Suggest a plan", and then at once "Lift". Leave "Uncover against the advice?" open for 15 seconds, and press "Uncover anyway".
   - Right answer: "No plan was suggested, since the pour changed meanwhile." README.md says that a suggestion is then "dropped, with a notice", and it is if the question is answered at once.
   - What it did: it showed neither that notice nor "Replace your plan?".

### For the owner to decide

Each of these follows a ticket or README.md, or isn't ruled out by them, but could hurt her. They start from a new spring pour under the default limits, unless they say otherwise.

1. **A suggestion can take away the time to uncover, and doesn't say so.** With 3 blankets, 40 L/min and a coolest limit of 11 °C, the earliest time is Day 13, 15:15. After "Suggest a plan" it's "None by the end of day 14". With a spread of 30 °C as well, it goes from Day 7, 03:30 to none. The suggestion keeps its three rules, but there's no undo, and README.md warned only of strength. Of the 804 suggestions that found a plan, 54 lost the earliest time, all with a coolest limit of 5 to 7 °C in winter or 11 to 13 °C in spring.
2. **A day with a gap can read as cool and even.** Fail Core at Day 3, 00:00. Day 3 then has a hottest of 43.6 °C and a largest spread of 7.4 °C, where a working Core gives 60.1 and 24.0. Only the purple count hints at it, and these are the figures that she reports each morning.
3. **Looser limits clean what she hands on.** Run to the end, and set the spread to 27 °C. All 20,160 rows of the CSV say "within", and it names no limits. Day 5, with a spread of 26.2 °C, has "1,440 of 1,440 min". The 10,035 minutes show only as one sentence in the logbook and the report.
4. **A double click on "Skip ahead" runs through the stop at a breach.** At the handover, one click stops at Day 3, 01:00. In a window 800 wide or more, a double click ends at Day 10, 02:15 with 9,615 minutes outside limits, and time can't go back. "Skip to the end" does the same.
5. **A second tab can cost a finished pour.** Finish a watch, open a second tab, start a winter pour there, and close both. The finished record is gone. The dialog did say "It replaces this pour", but the first tab still showed it.
6. **The advice has no margin.** With 3 blankets, 40 L/min and the suggested plan, uncover when advised on Day 9, 01:00.
   - The top corner, which has no sensor, gets 23.5 °C cooler than the core, under a limit of 20.
   - A cold night then gives 17 hours outside limits, unless she acts on the warning.
   - If she instead clears the plan, fails the pump, sets the water to 40 °C and uncovers when that's advised, repairing the pump gives 12 hours.
7. **The forecast ends before the coldest night.** In winter, with 3 blankets, 20 L/min at 5 °C and a coolest limit of 4 °C, uncovering is advised on Day 9, 07:45. Carrying the model on, Side reaches 3.9 °C on day 18.
8. **After a long gap, the report's figures mislead.** Fail Top at the handover, and run to the end. It says "Weakest concrete 13.5 MPa", with no word that this leaves out 12 days of curing. It also has "Outside limits 0 min" under "The limits were broken".
9. **A refused limit gives no reason.** A spread of 41 or 20.5 gets only "This isn't valid.", and neither the page nor README.md gives the ranges.
