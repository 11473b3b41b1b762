# Cooling a Giant Foundation

This page simulates a skyscraper's concrete foundation, 12 m wide and 4 m thick, as it cures. The concrete heats itself for days, and can crack if one part gets much cooler than another.

You are its structural consultant. You take over on Day 2, 08:00, and watch four buried sensors until the end of day 14. With blankets and cooling water you keep them close together, and you uncover the concrete as early as is safe. The model is simplified, so don't design a real pour with it.

## Running it

    stet run --watch    # serves it at http://127.0.0.1:8080
    stet test           # the page tests need Chromium
    stet prove

It's written in Stet, whose pages are experimental, and it has no server. It has only been tried in Chromium, and never on a real phone.

## A first watch

The page first opens on a spring pour, and warns of a "spread over 20 °C by Day 3, 01:00". The spread is the hottest sensor minus the coolest.

1. Press **Lay** twice, for 3 blankets, and slide **Water flow** to 40 L/min. The warning goes, and the earliest time to uncover is Day 13, 15:15.
2. Press **Suggest a plan**. The water goes to 25 °C, seven steps appear in the plan, and the earliest time becomes Day 9, 01:00.
3. Press **Skip ahead**. The clock stops at that time, and the advice is "Ready to uncover".
4. Press **Lift all the blankets**, and then **Skip to the end**.
5. The report says "Every minute was within limits". The hottest reading was 59.7 °C, the largest spread was 20.0 °C, and the weakest concrete has 46.5 MPa.

Then start a **New pour** in spring, winter or summer, and bring on a cold night, a pump failure or a failed sensor. The thin lines on the charts are the forecast. Water that's too cold chills the concrete around the pipes, so bring it down over days.

## The rules

A rule marked **Proved** holds for any readings, settings and limits. The others are only tested.

### Your limits

| Limit | Default | Range, in whole numbers |
|-|-|-|
| Largest spread | 20 °C | 5 to 40 |
| Hottest | 70 °C | 40 to 90 |
| Coolest | 2 °C | 0 to 20 |
| Strength needed to uncover | 25 MPa | 0 to 50 |

- Any other entry is refused, and leaves the limit as it was.
- **Proved:** a minute is *within limits* exactly when all four sensors work and keep the three temperature limits. A reading exactly at a limit keeps it, and one past it is a *breach*.
- **Proved:** a minute is listed in a *gap* exactly when a sensor had failed, and no limits make it count as within them. It stays a gap even if the working sensors show a breach.
- A gap's row names such a breach too. While a sensor is out, nothing is said to stay within limits.
- New limits judge the whole record again. The counts, the gaps and breaches, the days, the charts and the CSV all go by today's limits alone.
- **Proved:** looser limits can't clean the logbook. Each minute keeps the limits that were in force when it was logged, which before the handover are those that the pour began with. The logbook and the report count exactly the minutes, gaps included, that broke those and break none of today's.

### The clock and the controls

- **Proved:** the clock moves 15 minutes at a time, and logs each of them with the readings at their end. A working sensor logs the model's temperature, and a failed one logs nothing. The charts are given the same readings, and nothing alters one once it's logged.
- **Proved:** each control changes just what it names, so a sensor stays failed until that sensor is repaired. Only the limits can be changed once the watch is over, so the last time to uncover is Day 14, 23:45.
- The clock stops at a new breach and when it's time to uncover, even if a change of yours brought that about. Its notice goes when the pour changes. Opening "How it works" or "New pour" pauses it.
- A double click or tap on "Skip ahead" or "Skip to the end" counts as one, as do any clicks under half a second apart. "+1 h" counts every click.
- On a touch screen, only a sideways drag moves a slider. A tap, or a swipe that scrolls, leaves it alone.

### Strength

- **Proved:** estimated maturity never decreases. At each sensor it's the sum of its readings above 0 °C, minute by minute, so a failed sensor earns none. Only running the clock changes it, and more maturity never gives a lower strength.

### The forecast and the advice

- Every forecast runs through day 17, follows the water plan, and supposes that nothing else changes. The advice says "if the water stays as it is", "if the water follows your plan" or "if the pump stays out".
- **Proved:** the forecast keeps up with the clock and with every change, and so does the earliest time while every sensor works. If you change nothing, and every sensor works, each reading is the one that was forecast.
- **Proved:** the warning names the forecast's first breach. If there's none and you change nothing, no minute is counted as outside limits.
- **Proved:** uncovering is advised exactly when the forecast without blankets stays within your temperature limits, every sensor works and has the strength needed, a blanket is on, and the watch isn't over. If you follow the advice and change nothing else, every later minute is within limits.
- You can always uncover against the advice, after a question.
- **Proved:** the earliest time is when the advice first comes, if you change nothing, every sensor works and a blanket is on. If there's no earliest time, the advice never comes.
- To try uncovering at a later time, click it on the charts, or reach it with the arrow keys and press Enter.
- **Proved:** that trial passes exactly when uncovering would be advised then, if you changed nothing until then. If there would be a breach, it names only that, and any strength that it names is the one that you'd have then.
- Neither the earliest time nor a trial says that the limits hold until then. The advice warns you if a breach comes before the earliest time.

### Hints

- There's a hint only for a breach that's in the forecast, and none if a sensor is out or the control that would help can go no further. The hint goes by the water as it would be at the breach, which at a step's own minute is the step's.
- **Proved:** the hint is never plain "Repair the pump." when a repair now would bring the first breach sooner. When it says to check the water first, it gives the time of the first breach after a repair, which is sooner than the one that's forecast.

### The water plan

- A step has a day, a whole hour, and any flow and temperature that the sliders allow. The last time for one is Day 14, 23:00. A step that's refused gets a reason.
- **Proved:** a step that isn't later than now is refused, and nothing changes. Steps are in order of time, and a new one replaces just the one at its time. Editing the plan changes nothing else, and blankets, sliders, trouble and limits leave it alone.
- **Proved:** when the clock reaches a step, both sliders take its values and it leaves the plan. That gives the readings that moving them by hand then would, wherever the clock pauses on the way.
- The clock doesn't stop for a step, and a slider moved by hand holds until the next one. While the pump is out, steps move the sliders and no water flows.
- The water's line on the chart changes at a step's own minute, and is left out while none flows.

### Suggesting a plan

"Suggest a plan" is offered while the advice is "Keep it covered", every sensor works and water is flowing. It pauses the clock, ignores your steps, and chooses as follows.

1. For now, and then for each later 08:00 of the watch, it takes the coldest whole degree that keeps the temperature limits, if it's held from then on under the blankets. It leaves out steps that change nothing.
2. It stops as soon as the choices so far give an earliest time at or before the next such 08:00.
3. If it stopped so, it turns the water off at the first 08:00, from that one through day 14, at which that brings no breach into the forecast and doesn't delay the earliest time. There may be none.

- Once it has found a plan, it asks before replacing any steps of yours. The first temperature then goes on the slider, with the usual row in the diary.
- If no temperature will do for now, as when the sensors are already outside limits, nothing changes.
- It usually takes a second or two, and about ten with an awkward coolest limit. If you change anything or run the clock meanwhile, it's dropped, with a notice.
- **Proved:** a suggested plan keeps every later minute within limits if you change nothing else, whether you uncover when it's advised or never. It changes only the water's temperature and the plan, and each step is at a later 08:00, with your flow or none.

### The logbook and the report

The logbook lists the gaps and breaches, a diary of what was done, and the days. Its CSV has a row for every minute.

- **Proved:** the diary gets one row for each step that the clock reaches, even one that changes nothing. It gets one for each change of limits, even after the watch, and no control removes that.
- A step's row says "As planned", and a row for the limits names just what changed.
- **Proved:** an uncovering's row is marked exactly when the weakest estimated strength was below the limit set then, and has both figures. No control, new limits, running of the clock or reload changes that row. The report is given the first one that's marked.
- The report names that uncovering in red under its headline, which stays as it is. It also gives today's three temperature limits.
- **Proved:** the headline is the first that applies of "The limits were broken", for a breach of today's limits, "Earlier limits were broken", for a breach of those in force, "The record has gaps" and "Every minute was within limits".
- **Proved:** the hottest, the coolest and the largest spread come from logged readings alone, for a day and for the report. They go by the sensors that worked, and a spread is between two of them in one minute. Each is missing only if there's no such reading, and once a day is over nothing changes its three.
- **Proved:** every logged minute belongs to exactly one day's row, and no row is empty or reaches past what has been logged. Day 1 is the CSV's minutes 0 to 1439, so the reading at midnight belongs to the day that it ends.
- **Proved:** a day counts its minutes that were within limits. The count is marked as within (green) exactly when that's all of them, as outside (red) exactly when any had a breach, and otherwise as a gap (purple).
- **Proved:** a day is marked incomplete exactly when it has a minute in a gap. The mark counts each such minute once, and names just the sensors that were out, as in "Incomplete: 180 min without Core, Top or Pipe".
- Days are listed newest first, with "—" for a missing figure. On a phone, each is a card with all five columns and that mark.

### Saving

- **Proved:** a saved pour comes back whole, with its concrete, settings, plan, failed sensors, readings, maturity, counts, diary, and limits past and present.
- **Proved:** a new pour starts with today's limits, an empty diary and no steps.
- Each tab saves its own pour after every change, and a new tab takes up the one that was changed last. If storage is full, the page warns you, and a reload loses what wasn't saved.
- Older saves still open, and show their weak uncoverings. One from before there were plans has no steps, and one from before the diary listed limits has had its saved limits from the start.

## Where the proofs stop

- **The physics is only tested.** Tests compare it with the exact solution for a cooling face, and check that it conserves heat. Its constants and its strength curve are plausible, but aren't fitted to a real mix.
- **All that the page draws and says is only tested.** The proofs cover site/src/rules/, and the functions in session.stet that change the pour or search for the earliest time. Page tests check that the controls call those rightly, and read back the words, figures, colors, charts and CSV. The forecast and the earliest time that the page opens with are only tested too.
- **A crash isn't ruled out.** Some indexes, sums and conditions are checked as the page runs. One that failed would stop that piece of work, and give no answer.
- **New code could get around them.** Claims in app.stet keep other files from calling today's methods that change a pour or a search, so add a line there for a new one. They don't stop session.stet from assigning to its own vars, and claims about a page's vars are experimental in Stet.

## What to beware of

- **Limits are judged only at the four sensors,** and other places can be several degrees cooler, as the form says. Uncovered as advised under a 20 °C limit, a well cooled slab reaches a spread of up to 23.8 °C between its core and its coolest place.
- **The advice has no margin.** A cold night just after uncovering at the earliest time gives 13 to 17 hours outside limits. Repairing the pump after uncovering, with the water at an extreme, gave up to 54.
- **A breach can come after the forecast ends.** A winter pour with a coolest limit of 4 °C can be advised on day 10, and would break it early on day 18.
- **A gap can flatter the temperatures, and lowers the strength for good.** A Top sensor that's out from day 2 ends at 13.5 MPa in place of about 48, so strong concrete can count as weak.
- **The pump's hint compares only the first breach.** While the limits are already broken it's plain "Repair the pump.", even if that would make things worse.
- **A suggestion can cost time where strength holds you up,** since colder concrete matures more slowly. With a high coolest limit it can leave no time to uncover, where there was one before.
- **Only the pour that was changed last outlives its tab,** so of two pours in two tabs, one can be lost.
- **Changes of limits slow a reload,** by about a second for every hundred made late in the watch.

## Known faults

- On a short screen, "New pour" opens scrolled past its warning that the pour will be replaced.
- On a phone, the first tap on "Clear", "Clear all steps" or "Remove" after a tap on the charts is lost.
- After a long gap, the report doesn't say that its weakest strength leaves out that curing, and it can give "Outside limits 0 min" under "The limits were broken".
- A refused limit says only "This isn't valid."
- The charts are hard to read on paper and in light high contrast, and the top bar can hide the keyboard's focus.

## The code

| In site/src/ | What it holds |
|-|-|
| rules/ | The model, the logbook, the forecast and the advice, with their claims. Start at pour.stet, and then read advice.stet. replay.stet and what_if.stet are only for proofs. |
| session.stet | The page's state, its clock, and the search that runs between frames. |
| suggesting.stet | The action that runs a suggestion between frames. |
| scene/, charts/, panels/ | The views. |
| helpers.tests, rules/fixtures.tests | What the tests share: steps on the page in the first, and pours and times in the second. |

The page uses Stet's look, data table, dialogs, tabs, toasts, tooltips, shortcuts and icons. The charts are drawn by hand, since there's no part for them. It leaves out extra/undo, since going back in time would take maturity down, and widgets/range_slider, since each slider has one value.
