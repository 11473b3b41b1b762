# Reviews

## 2027-01-09, at bebbd0c

I found no wrong figure, no unsafe advice, no panic, and no lost data beyond what README.md admits. There's one small bug.

### What I tried

I drove the built page in Chromium, on its real clock.

- **36 random sessions** over the three pours, mixing the clock, blankets, sliders, trouble, limits, steps and suggestions. I worked out the three counts, the cleared minutes, the gaps and breaches, the maturity, and the Days rows and their colors again from the CSV and the diary, and they always agreed. Reloads gave back the same figures and lines, the advice came at the earliest time, and following it never logged a breach.
- **Doing things twice or at once:** double clicks at widths from 360 to 1,400, sliders dragged by mouse and touch while a plan ran, two questions at once, and two tabs.
- **Odd and large input:** odd text in both forms, 225 gaps and breaches over nine pages, and full storage, which gets a warning.
- **1,134 suggestions,** through the rules' code, over pours, blankets, flows and limits. None panicked, and the longest needed 430 frames, or about seven seconds.

### Bugs

1. **A suggestion can be dropped with no notice** (minor: the pour and the plan are unharmed).
   - Input: in a new spring pour, set the flow to 40 L/min, the spread to 30 °C and the coolest to 11 °C, and add the step Day 5, 08:00, 40 L/min at 20 °C. Press "Suggest a plan", and then at once "Lift". Leave "Uncover against the advice?" open for 15 seconds, and press "Uncover anyway".
   - Right answer: "No plan was suggested, since the pour changed meanwhile." README.md says that a suggestion is then "dropped, with a notice", and it is if the question is answered at once.
   - What it did: it showed neither that notice nor "Replace your plan?".

### For the owner to decide

Each of these follows a ticket or README.md, or isn't ruled out by them, but could hurt her. They start from a new spring pour under the default limits, unless they say otherwise.

1. **A suggestion can take away the time to uncover, and doesn't say so.** With 3 blankets, 40 L/min and a coolest limit of 11 °C, the earliest time is Day 13, 15:15. After "Suggest a plan" it's "None by the end of day 14". With a spread of 30 °C as well, it goes from Day 7, 03:30 to none. The suggestion keeps its three rules, but there's no undo, and README.md warned only of strength. Of the 804 suggestions that found a plan, 54 lost the earliest time, all with a coolest limit of 5 to 7 °C in winter or 11 to 13 °C in spring.
2. **A day with a gap can read as cool and even.** Fail Core at Day 3, 00:00. Day 3 then has a hottest of 43.6 °C and a largest spread of 7.4 °C, where a working Core gives 60.1 and 24.0. Only the purple count hints at it, and these are the figures that she reports each morning.
3. **Looser limits clean what she hands on.** Run to the end, and set the spread to 27 °C. All 20,160 rows of the CSV say "within", and it names no limits. Day 5, with a spread of 26.2 °C, has "1,440 of 1,440 min". The 10,035 minutes show only as one sentence in the logbook and the report.
4. **A double click on "Skip ahead" runs through the stop at a breach.** At the handover, one click stops at Day 3, 01:00. In a window 800 wide or more, a double click ends at Day 10, 02:15 with 9,615 minutes outside limits, and time can't go back. "Skip to the end" does the same.
5. **A second tab can cost a finished pour.** Finish a watch, open a second tab, start a winter pour there, and close both. The finished record is gone. The dialog did say "It replaces this pour", but the first tab still showed it.
6. **The advice has no margin.** With 3 blankets, 40 L/min and the suggested plan, uncover when advised on Day 9, 01:00.
   - The top corner, which has no sensor, gets 23.5 °C cooler than the core, under a limit of 20.
   - A cold night then gives 17 hours outside limits, unless she acts on the warning.
   - If she instead clears the plan, fails the pump, sets the water to 40 °C and uncovers when that's advised, repairing the pump gives 12 hours.
7. **The forecast ends before the coldest night.** In winter, with 3 blankets, 20 L/min at 5 °C and a coolest limit of 4 °C, uncovering is advised on Day 9, 07:45. Carrying the model on, Side reaches 3.9 °C on day 18.
8. **After a long gap, the report's figures mislead.** Fail Top at the handover, and run to the end. It says "Weakest concrete 13.5 MPa", with no word that this leaves out 12 days of curing. It also has "Outside limits 0 min" under "The limits were broken".
9. **A refused limit gives no reason.** A spread of 41 or 20.5 gets only "This isn't valid.", and neither the page nor README.md gives the ranges.

## 2027-01-09, a second review, at 09d1596

I looked where the first review didn't, and found no wrong figure, no unsafe advice to uncover, and no panic. There are two small bugs, both on phones. The code hasn't changed, so the first review's findings still stand.

### What I tried

I drove the built page in Chromium. Its phones were emulated, and I had no real one.

- **Touch, keys and screens:** taps and swipes, widths from 320 to 1,400, a phone on its side, held keys, shortcuts behind dialogs, Shift+Tab, high contrast and printing. The pointer on the charts always gave the time that's drawn under it.
- **Keeping the pour:** closing the whole browser while the clock ran, Back, older and damaged saves, and blocked storage, which gets a warning. No good save was lost.
- **Changes under her hands:** typing while the clock ran, a table shrinking while on a later page, and double clicks on "Remove" and "Try another pour". With a diary of 900 rows and a processor slowed fourfold, the page never stalled for over a quarter of a second.
- **Following the hints,** through the rules' code, over 576 settings with no plan. Each hint put off the breach or shortened it, except "Repair the pump."
- **The concrete between the sensors,** in 24 whole watches without trouble. No place peaked more than 0.1 °C above Core, and none froze.

### Bugs

1. **On a short screen, "New pour" opens with its warning out of sight** (minor, but one tap then loses the record).
   - Input: finish a watch, and tap "New pour" on a phone on its side, at 844 by 390. It's the same at 932 by 430, and upright at 320 by 568 or 360 by 560.
   - Right answer: she sees "It replaces this pour and its logbook" before she chooses, as she does at 390 by 664. It's the only warning, and there's no undo.
   - What it did: the dialog opened scrolled down, past its title and the warning, to the pours and "Keep this one". A tap on "Summer pour" replaced the finished record.
2. **On a phone, the first tap on a small button below the charts is lost after a trial** (minor: a second tap works).
   - Input: at 390 by 844, tap the charts at Day 8, 12:00, wait a second, and tap the middle of "Clear".
   - Right answer: the trial is cleared, as it is with a mouse, or by touch at 768 wide.
   - What it did: the button moved up by a line, and the trial stayed. With a plan, the same happens to "Clear all steps" and to a step's "Remove", so a step that she meant to remove is still in the plan. It's the same at 360 and 430 wide.

### For the owner to decide

These start from a new spring pour under the default limits, unless they say otherwise.

1. **"Repair the pump." can be the worse choice while a plan runs.** With 3 blankets and 40 L/min, suggest a plan, and fail the pump on Day 4, 08:00. A day later the status says "spread over 20 °C by Day 13, 03:30. Repair the pump." But the plan has gone on lowering the water, so repairing it brings the breach forward to 18:15 that same day.
   - The watch then ends with 4,860 minutes outside limits, against 1,545 with the pump left out.
   - The status does warn once the pump is repaired. Suggesting a plan again then gives no minute outside, but nothing tells her to. README.md warns of a repair only after uncovering.
2. **Uncovering weak concrete leaves no trace.** In summer, set the spread to 40 °C, and uncover at the handover against the advice, at 17.4 MPa where 25 are needed. The report says "Every minute was within limits" and "Weakest concrete 47.8 MPa", and the diary says only "Uncovered the concrete". Strength is one of "Your limits", and she signs this record.
3. **Scrolling on a phone can change the water.** With 3 blankets and 40 L/min, run the clock, and swipe up from the left part of the temperature's slider. The page scrolled, the water went from 28 to 11 °C, and a breach was logged for good. A plain slider does the same in Chromium, but these two span the screen, on the way to the charts.
4. **The charts can't be read on paper, or in light high contrast.** The spread's line is almost white on white, and the keys lose their colors, so nothing says which line is which sensor. The report and the Days tab print well.
5. **The top bar can hide the keyboard's focus.** At 1,400 by 700, going back by Shift+Tab from the limits leaves the step's four fields, and later "Skip ahead", focused but wholly behind the bar. Enter on that button moves time on for good.
