# Combine and Cart Timeline

This page plans a corn harvest in which one grain cart carries grain from up to four combines to the
trucks at the road. You slide the cart's visits along a timeline, and a preview shows when the
combines must stop, when the trucks fill up and when the field gets finished. Then you print the
cart driver's order. The page runs in the browser, with no server, and saves your plan there.

It's written in Stet, whose pages are experimental, and it has only been tried in Chromium.

## Starting it

Run the first of these in this folder, and open the address.

    stet run --watch    # serves the page at http://127.0.0.1:8080
    stet test           # runs the tests, some of which need Chromium
    stet prove          # proves the claims
    stet release        # writes the site to site/dist

## Planning a field

The page first opens on Creek field, which has 21.8 acres, two combines and two trucks. If you've
used the page before, pick Creek field from the Examples and press Replace.

1. **Read the timeline.** Each of the 14 boxes is a visit by the cart. Red bars are stops, and
   hatching is where a combine's spout faces standing corn. The field is cut at 9:54 am. Press Play,
   or drag along the ruler, to watch the machines and their loads.
2. **Describe your field** and machines in the settings. Here, just enter a Yield of 220. The same
   visits now get the field cut at 10:03 am.
3. **Press Suggest visits.** It finds 18 visits that get the field cut at 9:55 am.
4. **Open Compare.** It says "An extra truck beats parking at the southeast gate by 2 min 55 s."
   Press Add the truck, and the field is cut at 9:49 am.
5. **Move a visit.** Click the earliest one, which takes 175 bushels from Combine 2. Press the right
   arrow key to slide it five seconds later, and it takes 180. You could drag it too. Press Undo to
   put it back.
6. **Open the Yield check,** to see what a wrong yield would cost. It says "Keep the order. At worst
   the field is cut at 9:59 am, against 10:12 am keeping to the clock." Those are the two rules for
   a driver who's late. Press Switch to Keep the order.
7. **Open the Driver's order,** and press Print. Its heading says "For 200 to 240 bushels an acre,
   the finish is from 9:49 am to 9:59 am." The first of its 27 steps sends him to Combine 2, to take
   175 bushels from 9:02:55 to 9:03:40.

## What's proved, and what's only tested

A proved rule holds for every farm and plan, and a tested one has been tried on examples. **Below,
the rules in a list headed Proved are proved, and everything else is only tested.** The exceptions
are a few that are said to be checked as the page runs.

The preview works out a harvest in steps of five seconds. The proofs cover each step, whatever the
driver does, and each of his decisions, and some of what's done with the results. They all leave out
these things, which are only tested:

- The preview puts the steps together rightly, with your settings, your visits and your rule for a
  late driver.
- It reads the right times and totals from them, **including when the field is cut.**
- The constants that the claims share with the code are right, such as the feet of row in an acre
  and the headland's width.
- The page draws and says what the machines do, and its controls do what they should.
- The code never stops with an internal error (a panic).

## The rules

### The field and the machines

Rows are 30 inches apart and run west to east. The headlands and one outside round are already cut.
Roads run along the west end and the south side, with five gates. The combines get equal blocks of
the passes, which each cuts back and forth or from the middle out.

Speeds are rounded to whole feet per step, and machines don't get in each other's way. Any plan
delivers the whole crop, given time, but the preview gives up after 24 hours.

Where the spout faces standing corn, the cart pulls in behind and the combine stops to unload. The
cart finds a way to its goal, and takes a shortest one, or a longer one to meet a combine head-on.

**Proved** (harvest.stet, rules.stet, tally.stet):

- Every harvested bushel is in exactly one tank, cart or truck, or has been delivered. What's
  harvested is measured from the ground that's been cut. No tank, cart or truck is ever over its
  capacity or below empty.
- The rows, the yield, the gate and each machine's own capacity, speed, auger or trip are the ones
  that you set, from start to finish. A header cuts the 8, 12 or 16 rows that its name says, and no
  two combines share a pass.
- A full combine stops harvesting until grain leaves it. Full means that its tank has no room for
  another foot of corn. One with room cuts at its own speed, unless it's turning, done, or unloading
  beside standing corn. It drives the whole of each turn.
- A combine is marked as stopped just when it stands with corn to cut. Its time without cutting is
  counted from the last step that it cut, so a turn is included.
- A combine unloads on the move only into a cart that's under its spout, on its left, and that keeps
  pace with it over ground that was already cut.
- Grain leaves a combine just when the cart has been sent for it and has reached it, and never
  during a turn. It goes at the auger's rate while there's grain and room.
- The cart never stands in corn. Wherever it moves in a step, there's a way there over cut ground
  that its speed allows.
- Grain leaves the cart only at the gate, at its auger's rate, into one truck that has room and is
  there for the whole step. A truck leaves just when it's full or has the last of the field,
  delivers halfway through its trip, and is away for all of it.
- The harvest isn't called delivered while grain is in a machine. That no corn is standing by then
  is only tested.
- The figures under "Where the grain is" add up to the bushels harvested, and each is less than a
  bushel from what its holder has. What the cart and the trucks are shown to be doing is only
  tested, and so is the wait for a truck that's read from that.

### The driver

The driver heads for the next visit as soon as he's free, and follows the combine until it's time. A
visit ends early if the tank empties or the cart fills.

The Cart settings choose one of two rules for when he's late. The first project, the Examples and
older saved projects keep to the clock.

- If he **keeps to the clock,** a visit is over at its booked end, and one that he can't reach by
  then is missed.
- If he **keeps the order,** he reaches each combine in turn, however late, so a visit is missed
  only if the 24 hours run out. If they run out before its turn, it shows as not needed if its
  combine is done and empty by then, and otherwise as missed.

At the gate, he goes back to the field if no truck is there or due within three minutes, and he has
room for a tankful.

When the visits run out, he goes to each combine as it stops, so a short plan still finishes. That's
a *call*. He first makes room in the cart for the largest tank. Of the combines that are done, he
takes the lowest number. He doesn't change his mind on the way.

**Proved** of each decision (driver.stet, driver_rules.stet):

- He takes the visits in their booked order. On a visit he takes grain only from its combine, and
  never before its booked start. By the clock, he takes none after its booked end.
- Keeping the order, he gives up no visit before its first grain, unless its combine is done and
  empty when its turn comes. From that grain it has its whole booked length and no more, turns
  included, unless it ends early as above.
- He goes to the trucks when the cart is full, or when a visit says "Then to the trucks", even if he
  skipped that visit.
- While he's on time, both rules lead to the same decision.
- He sets off on a call only to a combine that has stopped, and rests only if none has. Here,
  stopped means full, or done with grain in its tank. One that fills just as its pass ends counts as
  stopped while it drives its turn, so he may set off for it while it's shown as Turning.
- He takes a full combine before one that's done. Of those that are full, he takes the one that has
  gone longest without cutting, and on a tie the lowest number.
- He goes straight from one call to another only when he takes the first tank to be empty. A trip to
  the trucks ends a call, and he then chooses afresh.

How he tells that he has emptied a tank, filled the cart or finished at the trucks is only tested.
So is that both rules give the same whole harvest, if every visit starts on time.

### Visits on the timeline

Drag a visit to slide it or give it to another combine, and drag its edges to trim it. With Shift,
the later visits slide too. Double-click a track to add one. The ? button lists the keys. On a
visit, Enter goes to its controls and Escape comes back.

A press inside a visit's box always takes that visit, or where boxes overlap, the one whose middle
is nearest. The handles that trim it are outside the box and reach a little below it, so they can be
taken there when a neighbor is in the way. Tooltips let a press through to what's under them.

While the driver keeps the order, a late visit's box stays where it was booked, and a second mark
runs from its first grain until he pulls away. If its time is up during a turn, that's a little
after its last grain, where its line in the order ends.

The reason given for a late visit is what he's doing at its booked start. So if he's at the trucks
then, it says so, even with earlier visits still to make.

**Proved** (plan.stet, aim.stet):

- The cart is never booked for two visits at once.
- A visit that's slid by itself keeps its length, and no other visit changes. Where it lands is only
  tested.
- If a press is inside any of the boxes, one that it's inside is picked. That the page measures the
  boxes rightly, and takes hold of that visit, is only tested.

### Settings, saving and Undo

Settings take whole numbers, or tenths for a combine's speed. An entry that's finer, is outside the
setting's limits or isn't a number changes nothing, and the page says what the limits are. A Start
that's left blank or half filled goes back to the time in use, and the page says that a time is
needed. Each refusal takes the place of the one before.

Changing a setting keeps the visits, apart from those to a combine that's removed. It raises a
notice that the settings have changed, unless it's the Name, the Start or the Give or take. The
notice goes away once a suggestion has been weighed, whichever plan wins.

Undo keeps 200 steps, until a reload or a change in another tab. A drag is one step, and so is all
that one hold of a key does.

Only one project is saved, so an Example asks before it replaces yours, and names your field. One
Undo brings yours back. The Example is dropped if the project changed after the question was asked.

As the page runs, it checks that each setting is within its limits, and that a saved project has no
overlapping visits, repeated ids or visits to a combine that it lacks.

**Proved** (app.stet):

- `desk.replace_project` replaces your project only after you say yes. That every Example is opened
  that way is only tested.

### Suggestions and Compare

Suggest visits looks for a better plan. One stop can throw off all the later visits, so Replan after
this keeps the visits as far as the selected one, and looks for better ones after it. If either
button doesn't take its suggestion, it says why.

Compare sets an extra truck against parking at each of the other gates, and you can take the one
that you like. It replans the visits for each, unless you turn that off.

All three judge plans by the driver's rule in use, and make the choice below. Plans that don't get
the field cut within 24 hours tie with each other.

**Proved** (choice.stet):

- Asking for a suggestion never gets the field cut later than it was, or than with no suggested
  visits, going by the preview.
- The best of three is chosen: the visits as they stand, the suggestion, and no visits, or for
  Replan after this the kept visits alone. Best means the field cut soonest, and then the last load
  delivered soonest. A tie goes to the one named first.

### Rebooking the late visits

While the driver keeps the order, Rebook late visits slides each late visit along its own track, to
when it really starts at the set yield. It can be pressed only if some visit starts late, and the
page then says how many it rebooked. It's one step to undo, changes no setting, and neither raises
nor clears the notice that the settings have changed.

The visits still can't overlap, or go past the 24 hours, so some have to give way:

- A late visit keeps its length if there's room. If not, it loses only time that it didn't use,
  because the tank emptied or the cart filled first.
- A visit that takes no grain, since it's not needed or is missed, isn't counted as rebooked. If
  it's in the way, it's pushed later and shortened as need be, to as little as five seconds.
- If its turn hasn't even that, it goes to the next free time, without its "Then to the trucks".
  It's removed only if there's no free time left in the 24 hours, and then the page says so.

Rebooking changes nothing in the harvest at the set yield, and afterward no visit starts late. The
page checks both at every press, and saves nothing otherwise. That the check always passes is only
tested.

**Proved** (rebooking.stet):

- Each late visit is booked to start with its first grain, and keeps its combine and its "Then to
  the trucks". One that starts on time doesn't change.

### The yield check

The yield check tries the visits as they stand at every whole yield in the *range*, which is the set
yield plus and minus the Give or take, as far as 50 and 350. Its verdict names the rule for a late
driver that stands up better, and says if having no visits would beat both. It compares finishes to
the five seconds, and gives the seconds of two that are in the same minute. Its button switches the
rule, just as the setting does, and closes the yield check.

The table and the chart show the *usual yields*. Those are the set yield, and that plus and minus
the Give or take and half of it, rounded down. One beyond 50 or 350 becomes that limit. Where the
latest finish by the clock, in order or with no visits falls at none of those, they also show the
lowest yield that has it. Each figure is what you'd get by setting that yield and rule yourself.
Most late counts only visits that start.

**Proved** (yields.stet, yield_table.stet, yield_verdict.stet):

- No whole yield in the range finishes later than the verdict's time for that rule, or for no
  visits, going by the preview. Not being cut within 24 hours is later than any time.
- The other rule wins just when its latest finish is sooner, so a tie goes to the rule in use.
  Having no visits counts as better just when its latest finish is sooner than the winner's.
- The table has the usual yields, and a row with each of the verdict's times. Its yields are lowest
  first, none is listed twice, and each finish in it is the preview's own.

### The driver's order

A visit's line gives the times when grain should move, and also its booking. That's its start and
end by the clock, or its start and length keeping the order. Each filling of a truck has its own
line, which says how long the driver first waits for that truck, if he does. A visit that takes no
grain at the set yield has no line, and the heading says how many are left out.

The heading also says what to do when he's late. If the yield check's range has more than one yield,
it gives the earliest and latest finish over them all, under the rule in use. Until those are worked
out, the order shows that it's working, and has no steps to print.

**Proved** (instructions.stet, spread.stet):

- Each line is less than a bushel from the amount that the preview recorded for it, and the amounts
  add up down the page to the figure for the cart. That the preview records what each truck really
  gets, and when, is only tested.
- No whole yield in the range finishes outside the heading's times, going by the preview. That
  they're no further apart than they need be is only tested.

Printing is tested with the print styles on, for orders of up to some 800 steps. No test splits it
into sheets, or can see the Print button open the browser's dialog.

## Limits

- Real stops beside standing corn run longer, since no time is allowed for the cart to back out or
  swing round.
- When an entry is too fine, such as a Yield of 212.5, the page gives only the setting's limits, and
  doesn't say what's wrong with it.
- Suggestions come from a search that finds a good plan, and not always the best. So a gap of a few
  percent between two replanned options in Compare may be the search's doing. It can even make an
  extra truck look slower, though the same visits with that truck might finish no later. Home
  quarter shows that at a yield of 240, with a round trip of 15 minutes.
- Rebooking doesn't say when it has shortened a visit.
- Rebooking can change the finish at yields other than the set one.
- "Empty it" in the order lasts only as long as the booking. A short visit leaves grain in the tank,
  and a later line sends the driver back for it.
- The order's range of finishes counts on the visits that it leaves out, which may take grain at
  other yields, though their bookings aren't printed.

## The code

All of it is in site/src.

| Part | Files |
|-|-|
| The harvest | units, farm, ground, route, shortest, combine, truck, harvest, driver |
| What's claimed of it | rules, driver_rules, step_lemmas |
| Plans, and what comes of them | plan, project, preview, track, outcome, ranking, tally, instructions |
| Finding better plans | planner, choice, comparison, rebooking |
| A wrong yield | yields, yield_table, yield_verdict, spread |
| Layout and wording | scene, axis, aim, words, story, yield_words, entries |
| The page's state and work | desk, editing, pressing, playback, suggesting, commands, background |
| Views | app, and the files that have a style sheet beside them |

A file's tests are beside it. The tests share their farms and plans through samples.tests, and their
steps on the page through pages.tests. readme.tests follows the example above.

The page uses Stet's look, icons, tabs, menus, dialogs, toasts, tooltips, shortcuts, undo and data
table. It leaves these parts:

- extra/sortable puts rows in order, but a visit has a time and a length.
- widgets/range_slider has one range to a track, and can't slide it whole.
- extra/zoomable scales both ways and takes drags for panning. The timeline zooms in time alone, and
  the field's close-up follows the cart.
- The data table's own body draws only the rows in view, which sometimes went missing with the print
  styles on. So the driver's order draws all of its rows.
- Stet's number fields don't give a type's limits outside a form, so entries.stet reads the
  settings.
- There's no part for charts, so finishes.stet draws the yield check's.
- extra/panes isn't needed, since the timeline's height is set by the number of machines.
