# Cooling a Giant Foundation

A console over a skyscraper's concrete foundation, 12 m wide and 4 m thick, as it cures. The concrete heats itself for days, and can crack if one part gets much cooler than another. You take over on the morning of day 2 and watch until the end of day 14. Keep the four sensors close together, and get the blankets off as early as you can.

    stet run --watch    # serves it at http://127.0.0.1:8080
    stet test           # the page tests need Chromium
    stet prove

It's written in Stet, whose pages are experimental, and it has only been tried in Chromium. The model is simplified, so don't design a real pour with it.

## Using it

- **Run** the clock. It stops by itself at a new breach, and when it's time to uncover, even if a change of yours brought that about.
- **A double click or tap on "Skip ahead" or "Skip to the end" counts as one,** as do any clicks that are under half a second apart. "+1 h" counts every click.
- **Lay or lift blankets, and set the water's flow and temperature.** The thin lines on the charts are the forecast, and follow each change. Water that's too cold chills the concrete around the pipes, so bring it down over days.
- **On a touch screen, a slider moves only when it's dragged sideways.** A swipe that scrolls the page leaves it alone, and so does a tap.
- **Plan the water** below the charts, a step at a time, or have the page suggest a plan.
- **Bring on trouble:** a cold night, a pump failure or a failed sensor. If repairing the pump now would bring the first breach sooner than is forecast, the hint says to check the water first, and gives the time of that breach. **It compares only the first breach.** So while the limits are already broken it's plain "Repair the pump.", even if a repair would make things worse. With no breach forecast, there's no hint at all.
- **Test ahead.** The page searches for the earliest time to uncover. Click any later time on the charts, or reach it with the arrow keys and press Enter, to see what uncovering then would do.
- **Set your limits** at the bottom, beside the estimated strength and the logbook, which downloads as CSV. The diary lists each change to them.
- **Uncovering weak concrete is on the record.** If the weakest estimated strength is below what's needed as the last blanket comes off, the diary's row gives both. The report keeps its headline, and names the first such time under it, in red. Older saves show theirs too. It goes by the estimate, so a failed sensor can make the concrete count as weak.
- **New pour** offers spring, winter and summer. Each tab has its own pour, which survives a reload. A new tab takes up the one that was changed last, with its limits.

## The water plan

- **A step** has a day, a whole hour, and any flow and temperature that the sliders allow. It must be later than now, and no later than Day 14, 23:00. Anything else is refused with a reason. A new step replaces any at its time.
- **When the clock reaches a step,** both sliders take its values, the step leaves the plan, and the diary gets one "As planned" row. The clock doesn't stop for it. Editing the plan adds no row.
- **A slider moved by hand** holds until the next step. Blankets, limits and trouble leave the plan alone. While the pump is out, steps move the sliders and no water flows.
- **Every forecast follows the plan,** covered or bare: the lines, the warning, the advice, the earliest time and the trial. A hint goes by the water as it would be at the breach. If that breach comes before the earliest time, the advice says so.
- **The temperature chart** has a line for the water, which is left out while none flows.
- The plan survives a reload, and goes to a new tab. New pours and older saves have no steps.

**Suggest a plan** is offered while the advice is "Keep it covered", every sensor works and water is flowing. It pauses the clock, keeps your blankets and flow, and ignores your steps.

1. For now, and then for each later 08:00 of the watch, it takes the coldest whole degree that keeps the temperature limits through day 17, if it's held from then on under the blankets. It leaves out steps that change nothing.
2. It stops as soon as the choices so far give an earliest time at or before the next such 08:00.
3. If it stopped so, it turns the water off at the first 08:00, from that one through day 14, at which that brings no breach into the forecast and doesn't delay the earliest time. There may be none.

The first temperature goes on the slider at once, and the steps replace your plan, after a question if you have one. If no temperature will do for now, nothing changes.

**A suggestion can cost time where strength holds you up.** Colder concrete matures more slowly, so warmer water may let you uncover sooner. **With a high coolest limit, it can leave no time to uncover at all,** where there was one before.

## The days

The logbook's **Days** tab has a row for each day that has a logged minute, newest first. Day 1 is the CSV's minutes 0 to 1439, so the reading at midnight belongs to the day that it ends.

- **Hottest, Coolest and Largest spread** come from that day's logged readings alone, and nothing changes them once the day is over. During a gap they go by the sensors that work. A day with no reading has "—" for all three, and one that never had two at once has it for the spread.
- **Within limits** counts the minutes in which all four sensors kept today's limits, so new limits judge every day again. **A minute in a gap isn't counted, even if it shows no breach.** The ticket's "clear of any breach" would count it, but the brief says that it never is.
- **The count is green** if it's all of the day's logged minutes, and red if any broke a limit, even during a gap. If only gaps keep it short, it's purple, as gaps are elsewhere.
- **A day with any minute in a gap says so under its name,** as in "Incomplete: 180 min without Core, Top or Pipe". Each such minute counts once, and every sensor that was out in any of them is named.
- On a phone, each day is a card that has all five columns, and that mark.

## The rules that it keeps

### Proved

These hold for any readings, settings and limits. "Within limits" means that all four sensors work and keep your three temperature limits.

1. **Uncovering is advised only if the forecast without blankets stays within your temperature limits,** with every remaining step of the plan. It's advised exactly when that holds, every sensor works and has the strength that you ask for, a blanket is on, and the watch isn't over.
   - **Following the advice is safe.** You can lift the blankets whenever it's advised. If you do, and change nothing else, every later minute is logged as within limits.
   - **The earliest time is when the advice first comes,** if you change nothing, every sensor works and a blanket is on. If there's no earliest time, the advice never comes.
   - **"If uncovered on …" passes exactly when uncovering would be advised at its time,** if you changed nothing until then. The strength that it names is the one that you'd have then.
   - **Neither of those says that the limits hold until then.** That's the job of the forecast's warning, which names the first breach on your present settings and plan. If there's none and you change nothing, no minute is counted as outside limits.
   - **The forecast keeps up** with the clock and with every change that you make. So does the earliest time, while every sensor works.
2. **Estimated maturity never decreases.** At each sensor it's the sum of that sensor's readings above 0 °C, minute by minute. Only running the clock changes it. More maturity never gives a lower strength.
3. **Minutes with a failed sensor are listed as gaps, and never counted as within limits,** even after the limits are changed. Every minute is logged. It's listed in a gap exactly when a sensor had failed, and counted as within limits exactly when all four kept them.
   - A working sensor logs the model's temperature, and a failed one logs nothing. The charts are given the same readings, and nothing alters one once it's logged.
   - Each control changes just what it names. A sensor stays failed until that sensor is repaired.
   - The report's largest spread is the furthest apart that two working sensors have read in any minute, even during a gap.
4. **Looser limits can't clean the logbook.** A minute that broke the limits in force when it was logged is listed with a breach if it breaks one of today's. If not, it's counted among those that "broke the limits in force at the time", and no other minute is. The CSV, the charts and the Days tab have no such trace.
   - Each minute is logged with the limits that are set then, and nothing alters those afterwards.
   - The report says "The limits were broken" exactly when some minute breaks today's limits. It says "Every minute was within limits" exactly when every minute kept both today's limits and those in force, and "The record has gaps" only if no minute broke either.
   - Each change of limits adds one row to the diary, and nothing that you do to the pour removes it.
5. **A pour that was saved comes back whole:** its concrete, settings, plan, failed sensors, readings, maturity, counts of minutes, diary, and limits past and present. That the browser saves it is only tested. If its storage is full, the page warns you, and a reload loses what wasn't saved.
6. **A plan gives the readings that moving the sliders by hand at its times would,** wherever the clock pauses on the way. If nothing more is changed and every sensor works, each reading is the one that was forecast.
   - Steps are in order of time, and a new one replaces just the one at its time. A step that isn't later than now is refused, and nothing changes.
   - Each step is taken when the clock reaches it, leaves the plan, and adds one row to the diary. Editing the plan changes nothing else, and no other control changes the plan.
7. **A suggested plan keeps every later minute within limits,** if you change nothing else after asking for it. That holds whether you uncover at any time that it's advised, or never.
   - It changes only the water's temperature and the plan. Each step is at a later 08:00, with your flow or none.
   - It doesn't promise that you can uncover sooner, or at all. That it finds a plan is only tested.
8. **Every logged minute belongs to exactly one day's row,** and no row is empty or reaches past what has been logged.
   - **A day's three temperatures come from its logged readings alone.** They're its highest reading, its lowest, and the furthest apart that two sensors read in one minute. Each is missing only if there's no such reading.
   - **Once the day is over, nothing changes them:** no control, new limits, running of the clock or reload.
   - **A day is marked incomplete exactly when one of its logged minutes is in a gap.** The mark counts just those minutes, and names just the sensors that were out in them.
   - Its count is of the minutes that were within today's limits, so it never includes a gap. The day is marked as within limits exactly when that's all of its minutes, and as outside exactly when one broke a limit.
9. **The hint is never plain "Repair the pump." when a repair now would bring the first breach sooner,** with nothing else changed. When it says to check the water first, the time that it gives is that of the first breach after a repair, and is sooner than the one that's forecast. Which remedy is hinted at, and that there's a hint at all, is only tested.
10. **Uncovering below the strength needed at the time always shows.** Its row in the diary is marked exactly when the weakest estimate was below the limit that was set then, and has those two figures. The report is given the first marked row.
    - No control, new limits, running of the clock or reload removes that row or changes its mark. A new pour has a new diary.

### Where the proofs stop

- **They're about four sensors, read every quarter of an hour.** Other places in the concrete can be further apart. During a gap, the hottest, the coolest and the spread leave out the failed sensor, so they can look much better than they were.
- **They take the model as given.** What blankets, water and weather do to the temperatures is only tested, and so is where the forecast ends.
- **They stop short of the screen.** They're about site/src/rules/, and the functions in session.stet that change the pour or search for the earliest time. That the controls call those rightly, and that the page shows their answers in the right words and colors, is only tested. So are the forecast and the earliest time that the page opens with.
- **They don't rule out a crash.** Some indexes, sums and conditions are checked as the page runs. One that failed would stop that piece of work, and give no answer.
- **New code could get around them.** Claims in app.stet keep other files from calling today's methods that change a pour or a search, so add a line there for a new one. They don't stop session.stet from assigning to its own vars, and claims about a page's vars are experimental in Stet.

### Only tested

- **The physics.** Tests compare it with the exact solution for a cooling face, and check that it conserves heat. Its constants and its strength curve are plausible, but aren't fitted to a real mix.
- **That forecasts run through day 17.**
- **That a suggestion follows its three rules,** and finds a plan whenever there is one. Tests compare it with a plain version of those rules. Page tests check that it asks first, and that it's dropped if the pour changes meanwhile.
- **Reading a step from its form,** and the reason that's given for a bad one.
- **All that the page draws and says:** the figures, the charts with their forecast lines and the water's, the heat map, the logbook's tables, the report and the CSV. Page tests read those back, and work out a whole watch's days again from its CSV. They also check which breach the advice names, and the hints.
- **That the clock stops** at a new breach and when it's time to uncover, that a double click on a skip doesn't run through that stop, that its notice goes when the pour changes, and that lifting the last blanket against the advice asks first.
- **That a swipe which scrolls changes neither slider.** Tests swipe from all along both, with Chromium's emulated touch. No real phone has been tried.
- **That the browser keeps the pour** after each change, that a new tab takes up the latest, and that an older save still opens. A reload judges the record again for each change of limits, which takes about a second for every hundred made late in the watch.

## The owner's decisions, and their known limits

1. **Limits are judged at the four sensors,** as a site would measure them. Other places can be several degrees cooler, and the form says so. Uncovered at the advised time, under a 20 °C limit on the spread, a well cooled slab reaches 23.5 to 23.8 °C between its core and its coolest place.
2. **The advice supposes that nothing more changes.** It says "if the water stays as it is", or while steps remain, "if the water follows your plan", or while the pump is out, "if the pump stays out". A cold night just after uncovering at the earliest time gives 13 to 17 hours outside limits. Repairing the pump after uncovering, with the water set to an extreme, gave up to 54.
3. **New limits judge the whole record again, and looser ones leave a trace.**
   - Each change of limits has its own row in the diary, which names just what changed, also after the watch is over.
   - The limits in force for a minute are those that were set when it was logged. Before the handover, they're those that the pour began with.
   - The logbook and the report count the minutes that broke a limit in force, and break none of today's. A minute in a gap counts if its working sensors showed the breach, and stays a gap.
   - The report's headline is the first that applies of "The limits were broken", "Earlier limits were broken", "The record has gaps" and "Every minute was within limits". It also gives today's three temperature limits.
   - A new pour starts with today's limits and an empty diary. One that was saved before the diary listed changes of limits counts as having had its saved limits from the start.
   - The three counts, the list of gaps and breaches, the days, the charts and the CSV go by today's limits alone, so the CSV has no trace of earlier ones.
4. **Forecasts end with day 17.** A winter pour with a coolest limit of 4 °C can be advised on day 10, and would break that limit early on day 18.
5. **"If uncovered on …" looks at strength too,** as it's forecast for that time with the blankets on until then. If a temperature limit would be broken as well, it names only that.
6. **A failed sensor earns no maturity.** That errs on the safe side, but for good: a Top sensor that's out from day 2 ends at 13.5 MPa in place of about 48.
7. **Only the pour that was changed last outlives its tab.** Of two pours in two tabs, one can be lost.

## Where the brief was silent

- The temperature limits are on the hottest sensor, the coolest, and the spread between those two. A reading exactly at a limit is within it.
- The model moves 15 minutes at a time, and each of those minutes is logged with the reading at the end of them.
- While any sensor has failed, uncovering isn't advised, and nothing is said to stay within limits. You can always uncover against the advice, after a question.
- If the working sensors show a breach during a gap, the minute counts as a gap, and its row names the breach too.
- The last time to uncover is Day 14, 23:45, since only the limits can be changed once the watch is over.
- There's no hint for a breach if the control that would help can go no further.
- A step that changes nothing still gets its row in the diary.
- At a step's own minute, the water is the step's, both on the chart and for the hint about a breach in that minute.
- A suggestion usually takes a second or two, and about ten with an awkward coolest limit. If you change anything or run the clock meanwhile, it's dropped, with a notice. Its question comes once a plan has been found, and its first temperature gets the slider's usual row in the diary.
- While the sensors are outside limits, no water temperature counts as keeping them.

## The code

| In site/src/ | |
|-|-|
| rules/ | The model, the logbook and its days, the forecast and the advice, with their claims. Start at pour.stet. replay.stet is only for proofs |
| session.stet | The page's state, its clock, and the search that runs between frames |
| suggesting.stet | Runs a suggestion between frames, and asks before it replaces a plan |
| scene/, charts/, panels/ | The views |

It uses Stet's look, data table, dialogs, tabs, toasts, tooltips, shortcuts and icons. The charts are drawn by hand, since there's no part for them. It leaves out extra/undo, since going back in time would take maturity down, and widgets/range_slider, since each slider has one value.
