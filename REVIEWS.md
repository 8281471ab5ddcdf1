# Reviews

## 2027-01-09, at d0dced9

Two bugs, both in the page's controls. None found in the harvest or in rebooking.

### What I tried

- **The rules,** in a scratch test: 2,350 generated farms, 150 of them drawn up to the largest size,
  each with suggested visits and then four changes of settings, rebooked and replanned. I checked
  every step for lost grain, a full combine cutting, the spout's side and a cart in corn or stuck.
  Nothing broke or panicked, and rebooking never changed a line of the order.
- **The built page in Chromium,** with real mouse, key and touch events: sliding and trimming, keys
  during a drag or a dialog, Undo, removing a combine, odd numbers, times and names, two tabs, full
  storage and a save that's cut short. Home quarter's order, printed to PDF, runs on over four sheets.
- **The largest field,** with up to 463 visits. The slowest thing was Compare, at 4 seconds.

### Bugs

1. **Dragging a visit can trim the next one instead.**
   - Input: in a window 1,440 by 900, pick North eighty from the Examples. Bring the pointer down
     from above onto the middle of visit 7's box (Combine 2, 9:28:10–9:28:40), and drag it 20 pixels
     to the right.
   - Right answer: visit 7 slides, and visit 8 doesn't change. README.md says "Drag a visit to slide
     it", and that a slid visit keeps its length and no other visit changes.
   - What it did: visit 7 stayed where it was. Visit 8 was cut from 9:28:55–9:30:35 to five seconds,
     and that was saved. Its load went from 238 bushels to 20, and the field's finish from 1:29 pm
     to 2:47 pm. Undo puts it back.
   - A click on visit 7 selects visit 8, and so does a tap at a phone's width. Zooming in once
     doesn't help. Visit 10 does the same, and so do Home quarter's visits 12, 14, 28, 45, 60 and 66.
2. **A number within a setting's limits is refused, and he's told only those limits.** This is minor.
   - Input: a Yield of 212.5, a cart Speed of 12.5, or a combine's Speed of 4.25.
   - Right answer: it's taken, or the page says what's wrong with it, such as that a whole number is
     needed. README.md has an entry refused if it's outside the limits or isn't a number, and these
     are neither.
   - What it did: it put the old value back, and said "Yield: Enter 50 to 350 bushels an acre.",
     "Speed: Enter 8 to 20 mph." and "Combine 1 speed: Enter 2.0 to 7.0 mph."

### For the owner to decide

These are as the tickets or README.md have them, but could mislead someone.

1. **"At worst" isn't the worst.** Only five yields are tried, and one between them can finish later.
   Home quarter's order says "For 200 to 240 bushels an acre, the finish is from 1:36 pm to 3:35 pm",
   but at 226 it's 3:57 pm. Keeping the order, the verdict says 2:44 pm at worst, but at 231 it's
   3:00 pm. Should it try every yield in the range, or say that it tried just five?
2. **The order's range rests on times that the driver isn't given.** He's told to leave when a
   visit's time is up, but a line ends at its last grain, and not at its booked end. Home quarter's
   step 2 reads 8:08:35–8:10:10, and is booked until 8:10:50. With every visit booked just as it's
   printed, the latest finish is 4:02 pm, against the 3:35 pm on the sheet. Should a line give its
   booked end too?
3. **Compare can show an extra truck as a loss, through the search alone.** Take Home quarter, with
   a yield of 240 and a 15 minute trip. No change is 1:41 pm, the extra truck is "11 min 15 s later",
   and the west gate beats it "by 20 min 10 s". But press Use these visits and add the truck, and
   it's still 1:41 pm. Should each option also try the visits found for No change?
4. **Rebooking doesn't say when it shortens visits.** Take Home quarter, with one truck, a 60 minute
   trip and Keep the order, which isn't cut in 24 hours. The page says only "56 visits were
   rebooked", though 19 visits are now five seconds long. Should it say so, as it does when it
   removes one?

## 2027-01-09, at 8fbac11

Two more bugs, both in what the driver does or is told. The code hasn't changed since the review
above, so its bugs and questions still stand.

### What I tried

I looked where that review didn't: at visits made by hand, and at what happens once they run out.

- **Plans made by hand,** in a scratch test: 600 generated farms with up to 50 random visits, some
  pushed to the end of the 24 hours. I checked each visit's and call's line in the order against the
  machines, step by step, and then rebooked and replanned. The sides and passes were right, nothing
  panicked, rebooking changed no line, and Replan after this kept the earlier visits.
- **The built page in Chromium:** some 2,000 random drags, keys and changes of settings, then undone,
  redone and reloaded. Compare's cards against what taking them gives, and the yield check against
  setting each yield. Level drags in windows from 820 to 1,920 wide, typing a Start, leaving an
  entry without Enter, and printing in dark mode or with a toast up. I found nothing wrong in these.

### Bugs

1. **Once the visits run out, the driver can leave a full combine standing, and go to one that's
   still cutting or is done.**
   - Input: on Creek field as it first opens, set Rows to 576. Open the Driver's order, and move the
     playhead to 10:23:00 and to 11:14:10. At each, he has just unloaded a full cart.
   - Right answer: both times he goes to Combine 2, which is stopped with a full tank. README.md
     says "When the visits run out he goes to each combine as it stops", and "One that's full comes
     before one that's done". The help says the first of those too.
   - What it did: at 10:23:00 he sets off for Combine 1, which is cutting with 190 of its 350
     bushels. Step 29 says "When it calls", but Combine 1 hasn't stopped when he takes its grain at
     10:25:20. Combine 2 stands from 10:18:50 to 10:30:05.
   - At 11:14:10 he sets off for Combine 1 again, which is done cutting (step 41). Combine 2, the
     only one with corn left, stands from 11:06:45 to 11:19:15.
   - The yield check's No visits column rests on the same calls. With no visits, he goes to a
     combine that hasn't stopped at all five of North eighty's yields, and at Creek field's 230.
2. **The order says "empty it" for a visit that doesn't.** This is minor.
   - Input: on Creek field as it first opens, trim visit 14 to 9:55:20–9:55:50.
   - Right answer: step 20 tells him to take part of the tank, since the rest of the sheet depends
     on his leaving 123 bushels in it.
   - What it did: step 20 says "It's done cutting: empty it", with +120 of the tank's 243 bushels.
     Step 23 then sends him back to the same combine to "empty it" again.

### For the owner to decide

1. **A combine can call for hours, and be passed over.** Of those that are full, he takes the one
   with the lowest number, however long another has stood. On Creek field, set Rows to 1,056 and add
   two combines. Combine 4 is full from 9:06:30 to 12:14:00, while he answers 19 calls from the
   other three. README.md doesn't say which full combine comes first. Should it be the one that
   stopped first?
