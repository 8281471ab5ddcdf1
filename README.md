# Combine and Cart Timeline

A page for planning a corn harvest in which one grain cart serves up to four combines. Slide the
cart's visits along a timeline, and see when the combines must stop, when the trucks fill up and
when the field gets finished. It runs in the browser, with no server, and saves your plan there.

It's written in Stet, whose pages are experimental. It has only been tried in Chromium.

    stet run --watch    # serves it at http://127.0.0.1:8080
    stet test           # the page tests need Chromium
    stet prove
    stet release        # writes the site to site/dist

## Using it

1. **Set up** the field, combines, cart and trucks in the settings, or pick one of the Examples.
   Suggest visits makes a plan for them.
2. **Drag a visit** to slide it or give it to another combine, and drag its edges to trim it.
   Double-click a track to add one. Red bars are stops, and hatching is where the spout faces
   standing corn. One stop can throw off all the later visits, which Replan after this mends.
3. **Play** the preview, or drag along the ruler, to watch the machines and their loads.
4. **Compare** an extra truck with parking at each of the other gates, and take the one you like.
5. Print the **Driver's order**.

The ? button lists the keys.

## The rules, and what's proved

These are proved for every farm and whatever the driver does, for each step that doesn't panic.

- **Every harvested bushel is in exactly one tank, cart or truck, or has been delivered.** What's
  harvested is measured from the ground that's been cut. No tank, cart or truck is ever over its
  capacity or below empty. (harvest.stet, combine.stet, truck.stet)
- **A full combine stops harvesting** until it's unloaded. One that has room, and isn't turning,
  unloading or done, keeps cutting. (`Combine.work`)
- **A combine unloads on the move only into a cart that's under its spout,** and that keeps pace
  with it over ground that was already cut. (`Combine.unload`) That the spout is on the left is only
  tested.
- **The cart has to get there.** It gains grain only from a combine that it has reached, never goes
  faster than its speed and never stands in corn. (harvest.stet) Each straight stretch is checked
  for corn as it's driven, and that check is proved. (route.stet) Finding a route is only tested.
- **The cart is never booked for two visits at once.** (plan.stet)
- **Amounts that are rounded together add up to their rounded total,** and each is less than a
  bushel out. (tally.stet) The ledger and the driver's order are rounded that way.

The rest is only tested: that the driver follows the plan, that any plan delivers the whole crop
given time, where a dragged visit lands, the times and totals, the suggestions, the comparison, the
driver's order, and all that the page draws and does.

## What the brief left open

- Rows are 30 inches apart and run west to east. The headlands and one outside round are already
  cut. Roads run along the west end and the south side, with five gates.
- The combines get equal blocks of passes, which each cuts back and forth or from the middle out.
- Where the spout faces standing corn, the cart pulls in behind and the combine stops to unload.
  Nothing is unloaded during a turn.
- The driver heads for the next visit as soon as he's free, and follows the combine until it's time.
  A visit ends early if the tank empties or the cart fills. One that he can't reach is missed.
- He goes to the trucks when a visit says to, or when the cart is full. If none is there or due
  within three minutes, and he has room for a tankful, he goes back to the field.
- When the visits run out he goes to each combine as it stops, so a short plan still finishes.
- A truck leaves when it's full, or with the last of the field, and delivers halfway through its trip.
- Changing a setting keeps the visits, apart from those to a combine that's removed.
- Time goes in steps of five seconds, speeds are rounded to whole feet per step, and the preview
  gives up after 24 hours. Machines don't get in each other's way.
- Suggestions come from a search that finds a good plan, and not always the best. So a gap of a few
  percent between two replanned options may be the search's doing.

## The code

All of it is in site/src.

| Part | Files |
|-|-|
| The harvest's rules | units, farm, ground, route, combine, truck, harvest |
| Plans, and what comes of them | plan, driver, preview, track, planner, project, outcome, comparison, instructions, tally |
| Layout and wording | scene, axis, words |
| The page's state | desk, editing, playback, suggesting, commands |
| Views | app, and the files that have a style sheet beside them |

The page uses Stet's look, icons, tabs, menus, dialogs, toasts, tooltips, shortcuts, undo and data
table. It leaves these parts:

- extra/sortable puts rows in order, but a visit has a time and a length.
- widgets/range_slider has one range to a track, and can't slide it whole.
- extra/zoomable scales both ways and takes drags for panning. The timeline zooms in time alone, and
  the field's close-up follows the cart.
- extra/panes isn't needed, since the timeline's height is set by the number of machines.
