# Reviews

## 2027-01-08, of 3743dd2

I found three bugs. None breaks one of SPEC.md's three rules, or loses a saved sea. Places are in the sea's 1000 by 600, and each case starts in a fresh browser.

### What I tried

I played the built page in Chromium, with mouse, key and touch events.

- **The proved rules.** In each of the five ready-made pieces, the chimes that sounded in 30 seconds matched the crossings that I counted from the drawn ducks, and the recommended site had the smallest spread. The count added up, and matched the sea and the rows, after each of 586 random deeds.
- **Saved work.** Reloads, a second tab, Back to a page whose sea had been changed meanwhile, keys pressed in the dialogs, odd names, damaged and extreme links, and a browser filled with 4,367 seas. No sea was lost. The full browser warned, and caught up once there was room.
- **The largest sea.** Eight streams, twelve chimes, six islands and four full rows at tempo 200 played on. It fitted 900 high, and 340 wide.
- **Changes in mid-spill,** Undo, and interrupted gestures, which is where the bugs are.

I counted the sounds that were started, but didn't listen to them, and tried no other browser or real phone.

### Bugs, worst first

**1. Lap by lap stops counting laps once a change to a current is undone.**

- *Input:* In North Pacific, spill and wait 5 seconds. Drag the great gyre's eye from (392, 300) to (392, 340), wait 2 seconds, and press Undo. Wait 60 seconds.
- *Right answer:* Seven to nine dots for each duck, and a sentence about lap 7, since the ducks cross C5 9, 8, 8, 8, 8, 8 and 7 times. README.md lets you drag anything while ducks are afloat, and says that *Lap by lap* counts each lap once. These ducks aren't straying, since they ring that chime on every lap.
- *What it did:* Each duck has one dot, and the sentence stays at "The phrase first rang C5 for 2.8 s.", with no word of why. Dragging to (452, 300) for one second loses the laps of four of the seven ducks. The sentence also sticks if that drag is canceled with Escape, or if a stream is painted across the lanes and undone.

**2. A slider whose touch is interrupted shows a setting that isn't saved.**

- *Input:* On a touch screen 390 wide, fill box 2 of North Pacific. Slide Tempo from 150 to 60, and have the browser cancel the touch (`touchcancel`), as a phone may for a call or a system gesture. Then fill box 3, or reload.
- *Right answer:* Either 60 is kept, or the slider goes back to 150 at once, as an interrupted drag on the sea does. README.md says that changes are saved, and that interrupted gestures work.
- *What it did:* The slider and its reading stay at 60, with no warning. Filling box 3 puts the tempo back to 150, and so does a reload. If the finger is lifted instead, 60 is kept.

**3. One Undo can take back changes to two different sliders.**

- *Input:* In North Pacific, focus Tempo, and hold the right arrow until a little after it has reached 200. Click the middle of Crack, which gives 16. Click the middle of Tempo, which gives 130. Press Undo once.
- *Right answer:* Tempo 200 and Crack 16. They were two separate changes, and that's how Undo treats them if the arrow is let go before the slider's end.
- *What it did:* Tempo 200 and Crack 4.

### For the owner to decide

1. **Should a spill leave earlier ducks out of the count?** In North Pacific, spill, wait 5 seconds, and do both again. The count is 14, 14, 0 and 0. README.md says so, and the ticket's cases all empty the sea first. But the ticket asked not to have to subtract, and someone who just spills again still has to.
2. **Should S and T work straight after a choice from a select?** Pick Night watch from Scale, and press S. Nothing is spilled, and the scale changes to Sea fog. T changes it to Trade wind. After a choice from Pitch, S doesn't spill either. That's how a select takes keys, but both keys are in Help, and S does spill after a slider.
3. **Should beached ducks stay when their island goes?** In Castaway Stream, spill, wait 12 seconds, and remove the large island. Three ducks lie still in moving water, and count as beached.
4. **Which links count as opening a sea?** Going to the link that's already showing leaves the ducks and the count as they were, though choosing the showing sea from Seas sets it to 0. A damaged link, pasted while Sea Harp is playing, opens North Pacific and does set it to 0.
5. **Is the limit of 48 sounds in a frame still enough?** It was accepted when a sea had one container. Four full rows in Sea Harp, at tempo 200, start about 1,400 chimes in 15 seconds at 10 or 50 frames a second, but only 1,256 at four. So a very slow device loses a tenth of them.
6. **Is an invisible name blank?** A name that's just a zero-width space (U+200B) is accepted, and the sea then seems to have none.

The owner has already accepted that *Lap by lap* waits for a straying duck, and I saw it do so. It's easily met: drag the gyre to (452, 300) as in bug 1, and leave it there.

## 2027-01-08, a second review, of 2e1b7ea

I found three more bugs, all in *Lap by lap*. None breaks one of SPEC.md's three rules, or loses a saved sea. The code hasn't changed since the review above, so its bugs and questions still stand. Places are in the sea's 1000 by 600, and each case starts in a fresh browser.

### What I tried

I played the built page in Chromium, mostly on a stepped clock, and looked where the first review didn't.

- **Seas that aren't ready-made.** I made 90 at random. In the 87 that had advice, the recommended site had the smallest spread, and real ducks spilled there matched its *Mean lap*, and its *Spread* to within 4 ms. A minute's rings matched the crossings that I counted from the drawn ducks in 85. In the other two the picture couldn't tell: one duck grazed a rope, and another left from beside one.
- **Sound.** On a real audio clock, no sound was late while I tuned a chime, dragged a swirl or paused. Four containers on twelve stacked gongs didn't clip at full volume, at rates from 8 to 96 kHz.
- **Keys pressed in mid-gesture.** In about 3,800 random clicks, drags and slides, nothing panicked and the count added up. One slide went unsaved (see after the bugs).
- **Other surroundings.** Blocked storage, plain HTTP, a worker that won't load, and eleven window sizes from 320 to 2,560 wide all worked.
- **The rest.** Twelve painted shapes, pieces at the sea's edges, tapping, shaky touches, and half an hour of each ready-made piece.
- **Changing a chime, and Reverse, in mid-spill,** which is where the first two bugs are.

I measured the sound, but didn't listen to it. Touches were emulated, and I tried no other browser.

### Bugs, worst first

**1. Lap by lap gives wrong times, with no warning, once its chime has been moved or removed and then put back.**

- *Input:* In North Pacific, spill. At 9 seconds, click the C5 buoy and press Remove. At 11 seconds, press Undo. Wait until 60 seconds.
- *Right answer:* "On lap 6 it took 3.0 s", as it says if the chime is left alone, since no duck's path has changed. Or it could go on saying "Spill again to start afresh". README.md says that *Lap by lap* counts each lap once.
- *What it did:* The warning goes, and it says "On lap 6 it took 8.1 s." From lap 2 on, the chart has the first three ducks far behind the other four, though on the sea they still lead a phrase of 3 seconds. It's the same if, for those two seconds, the buoy is dragged and the drag then canceled with Escape, or the chime is nudged right and then left. Reversing the great gyre from 5 to 7 seconds, and undoing that, gives "On lap 7 it took 7.7 s."

**2. Lap by lap stops for good when a swirl is reversed.** Unlike bug 1 of the first review, this needs no Undo or canceled drag.

- *Input:* In North Pacific, spill and wait 5 seconds. Click the great gyre's eye, press Reverse, and wait 60 seconds.
- *Right answer:* More laps, or a sentence that says to spill again, as it does for a chime that has moved. The ducks aren't straying, since each crosses C5 seven or eight more times.
- *What it did:* Each duck has one dot, and the sentence stays at "The phrase first rang C5 for 2.8 s.", with no word of why.

**3. Lap by lap says how long the phrase first rang before all of it has been spilled.** It puts itself right in the end.

- *Input:* In North Pacific, leave only boxes 1 and 15 full, set the tempo to 60, and spill.
- *Right answer:* "Each dot is a duck ringing C5" until the second duck has rung it, and then "The phrase first rang C5 for 7.0 s."
- *What it did:* From 1.4 to 7.1 seconds, it says "The phrase first rang C5 for 0.0 s." In Castaway Stream, unchanged, the two sentences swap ten times in three seconds, and give 0.0, 0.6, 1.3, 1.6, 2.2 and at last 2.9 s.

**The first review's bug 2 can also be met with a mouse,** though rarely. In Three Against Four, click Green's name, and hold Length down at 1. Press Delete, slide to 12, and let go. Yellow's Length shows 12, but is 16 after a reload.

### For the owner to decide

1. **Should a shaky tap on a phone move a piece?** At 390 wide, a tap on North Pacific's C5 buoy that slips by 2 pixels moves the buoy, and adds "My North Pacific". In mid-spill, *Lap by lap* then says to spill again. One pixel only selects it. A real phone may hide so small a slip, so try one.
2. **Should tapping on past the end wipe the rhythm?** In North Pacific, press T every 0.4 seconds. Eight taps fill the row, the next three are ignored, and the twelfth clears it to one duck, though the tapping never paused.
3. **Should Delete take the piece that has the focus?** In North Pacific, click the great gyre's eye, and Tab twice, to the C5 chime. Delete removes the gyre, which is still selected, though the arrows would have moved the chime.
4. **Is every closed loop meant to be a swirl?** README.md and Help say so. But a closed crescent, or the closed outline of an L, becomes a stream, though ducks do go round it. An open V, through (300, 100), (450, 520) and (600, 100), becomes a swirl.
5. **Should the advice look past the first lap?** README.md says that it doesn't. Stack four swirls of radius 30 and pace 10 at (500, 300), with a chime from (500, 296) to (500, 260), and an island of size 40 at (565, 300). A is recommended, and all seven of its ducks are beached within 30 seconds. I saw no such beaching in the random seas, or with two swirls stacked.
