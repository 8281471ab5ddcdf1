# Combine and Cart Timeline

A page for planning a corn harvest in which one grain cart serves up to four combines. Slide the
cart's visits along a timeline, and see when the combines must stop, when the trucks fill up and
when the field gets finished. It runs in the browser, with no server, and saves your plan there.

It's written in Stet, whose pages are experimental. It has only been tried in Chromium.

    stet run --watch    # serves it at http://127.0.0.1:8080
    stet test           # the page tests need Chromium
    stet prove
    stet release        # writes the site to site/dist

## Using it

1. **Set up** the field, combines, cart and trucks in the settings, or pick one of the Examples.
   Only one project is saved, so an Example asks first. Suggest visits looks for a better plan.
2. **Drag a visit** to slide it or give it to another combine, and drag its edges to trim it.
   Double-click a track to add one. Red bars are stops, and hatching is where the spout faces
   standing corn. One stop can throw off all the later visits, which Replan after this mends.
3. **Play** the preview, or drag along the ruler, to watch the machines and their loads.
4. **Compare** an extra truck with parking at each of the other gates, and take the one you like.
5. Open the **Yield check** to see what a wrong yield would cost, and which rule for a late driver
   stands up to it better.
6. Print the **Driver's order**. A visit's line gives the times when grain should move, and also its
   booking: its start and end by the clock, or its start and length keeping the order. Each filling
   of a truck has its own line, which says how long the driver first waits for that truck, if he
   does. Its heading says what to do when he's late, and gives the earliest and latest finish over
   every whole yield in the range, if there's more than one. Until those are worked out, it shows
   that it's working, and has no steps to print.

The ? button lists the keys. On a visit, Enter goes to its controls and Escape comes back.
Undo keeps 200 steps, until a reload or a change in another tab. A drag is one step, and so is all
that one hold of a key does.

A press inside a visit's box always takes that visit, or where boxes overlap, the one whose middle is
nearest. The handles that trim it are outside the box and reach a little below it, so they can be
taken there when a neighbor is in the way. Tooltips let a press through to what's under them.

### When the driver is late

The Cart settings choose his rule. The first project, the Examples and older saved projects keep to
the clock. Suggest visits, Replan after this and Compare judge plans by the rule in use.

- **Keep to the clock:** a visit is over at its booked end, and one that he can't reach is missed.
- **Keep the order:** he makes the visits in their booked order, and starts none early. A visit
  starts with its first grain, and has its whole booked length from then, turns included. He skips
  it only if its combine is done and empty when its turn comes, and its "Then to the trucks" still
  counts. It's missed only if the 24 hours run out. A late visit's box stays where it was booked,
  and a second mark shows when it really runs.

If every visit starts on time, both rules give the same harvest.

### Rebooking the late visits

While he keeps the order, **Rebook late visits** slides each late visit along its own track, so that
it's booked to start when it really starts at the set yield. It can be pressed only if some visit
starts late, and the page then says how many it rebooked. It's one step to undo, changes no setting,
and neither raises nor clears the notice that the settings have changed.

Rebooking changes nothing in the harvest at the set yield, and afterward no visit starts late. A late
visit keeps its combine and its "Then to the trucks", and one that starts on time doesn't change.
The cart still can't be booked for two visits at once, or past the 24 hours, so:

- A late visit keeps its length if there's room. If not, it loses only time that it didn't use,
  because the tank emptied or the cart filled first.
- A visit that takes no grain, since it's not needed or is missed, isn't counted as rebooked. If
  it's in the way, it's pushed later and shortened as need be, to as little as five seconds.
- If its turn hasn't even that, it goes to the next free time, without its "Then to the trucks".
  It's removed only if there's no free time left in the 24 hours, and then the page says so.

### The yield check

It tries the visits as they stand at every whole yield in the range, which is the set yield plus and
minus the Give or take, as far as 50 and 350. The verdict covers them all.

The table and the chart show the set yield, and that plus and minus the Give or take and half of it,
rounded down. A yield beyond 50 or 350 becomes that limit. Where the latest finish by the clock, in
order or with no visits falls at none of those, they also show the lowest yield that has it. None is
listed twice, and each figure is what you'd get by setting that yield and rule yourself.

The verdict names the rule whose latest finish is sooner, and a tie goes to the rule in use. Not
being cut within 24 hours is later than any time. It also says if having no visits would beat both.
Changing the Give or take doesn't raise the notice that the settings have changed.

### Limits

- Settings take whole numbers, or tenths for a combine's speed. Anything finer is refused, and the
  page gives only the setting's limits.
- "Empty it" in the order lasts only as long as the booking. A short visit leaves grain in the tank,
  and a later line sends him back for it.
- Compare's search can make an extra truck look slower, though the same visits with that truck
  might finish no later.
- Rebooking doesn't announce that it shortened a visit.
- Rebooking can change the finish at yields other than the set one.
- A visit that takes no grain at the set yield has no line in the order, so its booking isn't
  printed. The order's range still counts on it at other yields.

## The rules, and what's proved

The preview works out a harvest in steps of five seconds. The proofs cover each step, each of the
driver's decisions, and some of what's done with the results. They all leave out three things, which
are only tested:

- that the preview puts the steps together rightly, with your settings, your visits and your rule
  for a late driver;
- the times and totals that it reads from them, **including when the field is cut;**
- that the code never stops with an internal error (a panic).

These are proved of every step (`Harvest.step`), on any farm and whatever the driver does. The
claims are in harvest.stet, and rules.stet spells them out.

- **Every harvested bushel is in exactly one tank, cart or truck, or has been delivered.** What's
  harvested is measured from the ground that's been cut. No tank, cart or truck is ever over its
  capacity or below empty.
- **The field and the machines are the ones that the manager set,** from start to finish: the rows,
  the yield and the gate, and each machine's own capacity, speed, auger or trip. A header cuts the
  8, 12 or 16 rows that its name says, and no two combines share a pass. That every pass has a
  combine, and the order and direction in which they're cut, are only tested.
- **A full combine stops harvesting** until grain leaves it. Full means that its tank has no room
  for another foot of corn. One with room cuts at its own speed, unless it's turning, done, or
  unloading beside standing corn. It drives the whole of each turn. It's marked as stopped just when
  it stands with corn to cut, and its time without cutting is counted from the last step that it cut.
- **A combine unloads on the move only into a cart that's under its spout,** on its left, and that
  keeps pace with it over ground that was already cut.
- **The cart has to get there.** Grain leaves a combine just when the cart has been sent for it and
  has reached it, outside a turn, and goes at the auger's rate while there's grain and room. The
  cart never stands in corn, and wherever it moves in a step, there's a way there over cut ground
  that its speed allows. That it finds a way, and a shortest one to a goal that's standing still, is
  only tested.
- **Grain leaves the cart only at the gate,** at its auger's rate, into one truck that has room and
  is there for the whole step. A truck leaves just when it's full or has the last of the field,
  gives up its load halfway, and is away for its whole trip.

These are proved of the plan, the driver and the results.

- **The cart is never booked for two visits at once.** A visit that's slid by hand keeps its length,
  and no other visit changes. (plan.stet) Of the boxes that it's given, `box_at` picks one that a
  press is inside, whenever there's one. (aim.stet) That the page measures the boxes and takes hold
  of that visit, and where it lands, are only tested. So are trimming and a drag with Shift.
- **On a visit, the driver takes grain only from its combine, and never before its booked start.**
  By the clock, he takes none after its booked end. With a full cart he goes to the trucks.
  (`Driver.decide_by_plan`) Telling that he has emptied a tank or filled the cart, and when a haul
  is over, are only tested.
- **He never sets off on a call to a combine that hasn't stopped, or passes over a full one that has
  gone longer without cutting.** Stopped means full, or done with grain in its tank. A tie goes to
  the lowest number, and one that's full comes before one that's done. He chooses afresh after a trip
  to the trucks, rests only if none has stopped, and goes straight from one call to another only when
  he takes the first tank to be empty. (`Driver.decide`) When he goes to make room in the cart
  instead is only tested.
- **Keeping the order, he takes the visits in turn, and gives up none before its first grain,**
  unless its combine is done and empty. From then it has its booked length and no more, unless he
  empties the tank or fills the cart. (`Driver.decide_by_plan`) That he does reach each combine, and
  so misses no visit, is only tested.
- **While he's on time, both rules lead to the same decision.** (`do_rules_agree`) That a whole
  harvest of such visits comes out the same is only tested.
- **Rebooking books each late visit to start with its first grain,** with its combine and its "Then
  to the trucks", and leaves each one that starts on time just as it is. (rebooking.stet) Every
  press checks that the harvest is the same and that no visit is late, and saves nothing otherwise.
  That this check always passes is only tested. So are a late visit's length, what becomes of visits
  that take no grain, and the counts that the page gives.
- **No whole yield in the range finishes outside the order's range, or later than any of the
  verdict's times,** going by the preview with that yield and rule. (yields.stet) The other rule wins
  just when its latest finish is sooner, and having no visits counts as better just when its latest
  is sooner than the winner's. The table has its usual yields, lowest first and each once, and a row
  with each of the verdict's times. Each finish in it is the preview's own. Which other yields it
  has, that the order's range is no wider than it need be, the Missed and Most late columns, the
  chart, and the words of the verdict and the range are only tested.
- **Asking for a suggestion never gets the field cut later** than it was, or than with no suggested
  visits, going by the preview. The best of three is chosen: the visits as they stand, the
  suggestion, and no visits, or for Replan after this the kept visits alone. Best means the field
  cut soonest, then the last load delivered soonest, and a tie goes to the one named first.
  (choice.stet) That both buttons and Compare use that choice, and the reason that the buttons give
  for not taking a suggestion, are only tested.
- **An Example replaces your project only after you say yes.** That's proved of
  `desk.replace_project` (app.stet), and it's only tested that every Example is opened that way. So
  is that the question names your field, that one Undo brings it back, and that the Example is
  dropped if the project changed after the question was asked.
- **The harvest isn't called delivered while grain is in a machine.** (`Harvest.is_delivered`) That
  no corn is standing by then is only tested.
- **The ledger's figures add up to the bushels harvested,** and each is less than a bushel from what
  its holder has. (tally.stet)
- **Each line of the driver's order is less than a bushel from the amount that the preview recorded
  for it,** and the amounts add up down the page to the figure for the cart. (instructions.stet)
  That the preview records what each truck really gets, and when, is only tested. So are the bookings.

The rest is only tested:

- the constants that the claims share with the code, such as the feet of row in an acre and the
  headland's width;
- what the cart and the trucks are shown to be doing, which also gives the wait for a truck;
- that any plan delivers the whole crop, given time;
- that the timeline's tracks, the driver's order and what's shown of a late or skipped visit say
  what the machines do;
- the search for a suggestion, and the comparison;
- all that the page draws and does, including what a refused entry says.

Printing is tested with the print styles on, for orders of up to some 800 steps. No test splits it
into sheets, or can see the Print button open the browser's dialog.

Two more things are checked at run time: that a setting is within its limits, and that a saved project
has no overlapping visits, repeated ids or visits to a combine that it lacks.

## What the brief left open

- Rows are 30 inches apart and run west to east. The headlands and one outside round are already
  cut. Roads run along the west end and the south side, with five gates.
- The combines get equal blocks of passes, which each cuts back and forth or from the middle out.
- Where the spout faces standing corn, the cart pulls in behind and the combine stops to unload.
  No time is allowed for backing out or swinging round, so real stops there run longer. Nothing is
  unloaded during a turn.
- The cart takes a shortest way over cut ground, or a longer one to meet a combine head-on.
- The driver heads for the next visit as soon as he's free, and follows the combine until it's time.
  Under either rule, a visit ends early if the tank empties or the cart fills.
- A late visit's second mark runs from its first grain until he pulls away. If its time is up
  during a turn, that's a little after its last grain, where its line in the order ends.
- The reason given for a late visit is what he's doing at its booked start. So if he's at the trucks
  then, it says so, even with earlier visits still to make.
- If the 24 hours run out before a visit's turn in the order, it shows as not needed if its combine
  is done and empty by then, and otherwise as missed. Most late counts only visits that start.
- The verdict compares finishes to the five seconds, and gives the seconds of two that are in the
  same minute. Its button closes the yield check, and raises the notice as the setting does.
- He goes to the trucks when a visit says to, or when the cart is full. If none is there or due
  within three minutes, and he has room for a tankful, he goes back to the field.
- When the visits run out he goes to each combine as it stops, so a short plan still finishes.
  One that's full comes before one that's done, and he first makes room for the largest tank. A trip
  to the trucks ends a call, and he then chooses among the combines that are stopped, or waits.
- Of the full combines he takes the one that has gone longest without cutting, a turn included, and
  on a tie the lowest number. Of those that are done he takes the lowest. He doesn't change his mind
  on the way.
- A combine that fills just as its pass ends calls at once, since it can cut no more. It still drives
  its turn, so he may set off for it while it's shown as Turning.
- A truck leaves when it's full, or with the last of the field, and delivers halfway through its trip.
- An entry that's outside a setting's limits, or isn't a number, changes nothing, and the page says
  what the limits are. A Start that's left blank or half filled goes back to the time in use, and
  the page says that a time is needed. Each refusal takes the place of the one before.
- Changing a setting keeps the visits, apart from those to a combine that's removed.
- Time goes in steps of five seconds, speeds are rounded to whole feet per step, and the preview
  gives up after 24 hours. Machines don't get in each other's way.
- Suggestions come from a search that finds a good plan, and not always the best. So a gap of a few
  percent between two replanned options may be the search's doing. Plans that don't get the field
  cut within 24 hours tie with each other.
- The notice that the settings have changed goes away once a suggestion has been weighed, whichever
  plan wins.

## The code

All of it is in site/src.

| Part | Files |
|-|-|
| The harvest's rules | units, farm, ground, route, shortest, combine, truck, harvest |
| What's claimed of them | rules, step_lemmas |
| Plans, and what comes of them | plan, driver, preview, track, planner, choice, project, outcome, comparison, instructions, yields, rebooking, tally |
| Layout and wording | scene, axis, aim, words, entries |
| The page's state | desk, editing, playback, suggesting, commands |
| Views | app, and the files that have a style sheet beside them |

The page uses Stet's look, icons, tabs, menus, dialogs, toasts, tooltips, shortcuts, undo and data
table. It leaves these parts:

- extra/sortable puts rows in order, but a visit has a time and a length.
- widgets/range_slider has one range to a track, and can't slide it whole.
- extra/zoomable scales both ways and takes drags for panning. The timeline zooms in time alone, and
  the field's close-up follows the cart.
- The data table's own body draws only the rows in view, which sometimes went missing with the
  print styles on. So the driver's order draws all of its rows.
- Stet's number fields don't give a type's limits outside a form, so entries.stet reads the settings.
- There's no part for charts, so finishes.stet draws the yield check's.
- extra/panes isn't needed, since the timeline's height is set by the number of machines.
