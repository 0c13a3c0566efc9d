# Reviews

## 2027-01-08, of 3743dd2

I found three bugs. None breaks one of SPEC.md's three rules, or loses a saved sea. Places are in the sea's 1000 by 600, and each case starts in a fresh browser.

### What I tried

I played the built page in Chromium, with mouse, key and touch events.

- **The proved rules.** In each of the five ready-made pieces, the chimes that sounded in 30 seconds matched the crossings that I counted from the drawn ducks, and the recommended site had the smallest spread. The count added up, and matched the sea and the rows, after each of 586 random deeds.
- **Saved work.** Reloads, a second tab, Back to a page whose sea had been changed meanwhile, keys pressed in the dialogs, odd names, damaged and extreme links, and a browser filled with 4,367 seas. No sea was lost. The full browser warned, and caught up once there was room.
- **The largest sea.** Eight streams, twelve chimes, six islands and four full rows at tempo 200 played on. It fitted 900 high, and 340 wide.
- **Changes in mid-spill,** Undo, and interrupted gestures, which is where the bugs are.

I counted the sounds that were started, but didn't listen to them, and tried no other browser or real phone.

### Bugs, worst first

**1. Lap by lap stops counting laps once a change to a current is undone.**

- *Input:* In North Pacific, spill and wait 5 seconds. Drag the great gyre's eye from (392, 300) to (392, 340), wait 2 seconds, and press Undo. Wait 60 seconds.
- *Right answer:* Seven to nine dots for each duck, and a sentence about lap 7, since the ducks cross C5 9, 8, 8, 8, 8, 8 and 7 times. README.md lets you drag anything while ducks are afloat, and says that *Lap by lap* counts each lap once. These ducks aren't straying, since they ring that chime on every lap.
- *What it did:* Each duck has one dot, and the sentence stays at "The phrase first rang C5 for 2.8 s.", with no word of why. Dragging to (452, 300) for one second loses the laps of four of the seven ducks. The sentence also sticks if that drag is canceled with Escape, or if a stream is painted across the lanes and undone.

**2. A slider whose touch is interrupted shows a setting that isn't saved.**

- *Input:* On a touch screen 390 wide, fill box 2 of North Pacific. Slide Tempo from 150 to 60, and have the browser cancel the touch (`touchcancel`), as a phone may for a call or a system gesture. Then fill box 3, or reload.
- *Right answer:* Either 60 is kept, or the slider goes back to 150 at once, as an interrupted drag on the sea does. README.md says that changes are saved, and that interrupted gestures work.
- *What it did:* The slider and its reading stay at 60, with no warning. Filling box 3 puts the tempo back to 150, and so does a reload. If the finger is lifted instead, 60 is kept.

**3. One Undo can take back changes to two different sliders.**

- *Input:* In North Pacific, focus Tempo, and hold the right arrow until a little after it has reached 200. Click the middle of Crack, which gives 16. Click the middle of Tempo, which gives 130. Press Undo once.
- *Right answer:* Tempo 200 and Crack 16. They were two separate changes, and that's how Undo treats them if the arrow is let go before the slider's end.
- *What it did:* Tempo 200 and Crack 4.

### For the owner to decide

1. **Should a spill leave earlier ducks out of the count?** In North Pacific, spill, wait 5 seconds, and do both again. The count is 14, 14, 0 and 0. README.md says so, and the ticket's cases all empty the sea first. But the ticket asked not to have to subtract, and someone who just spills again still has to.
2. **Should S and T work straight after a choice from a select?** Pick Night watch from Scale, and press S. Nothing is spilled, and the scale changes to Sea fog. T changes it to Trade wind. After a choice from Pitch, S doesn't spill either. That's how a select takes keys, but both keys are in Help, and S does spill after a slider.
3. **Should beached ducks stay when their island goes?** In Castaway Stream, spill, wait 12 seconds, and remove the large island. Three ducks lie still in moving water, and count as beached.
4. **Which links count as opening a sea?** Going to the link that's already showing leaves the ducks and the count as they were, though choosing the showing sea from Seas sets it to 0. A damaged link, pasted while Sea Harp is playing, opens North Pacific and does set it to 0.
5. **Is the limit of 48 sounds in a frame still enough?** It was accepted when a sea had one container. Four full rows in Sea Harp, at tempo 200, start about 1,400 chimes in 15 seconds at 10 or 50 frames a second, but only 1,256 at four. So a very slow device loses a tenth of them.
6. **Is an invisible name blank?** A name that's just a zero-width space (U+200B) is accepted, and the sea then seems to have none.

The owner has already accepted that *Lap by lap* waits for a straying duck, and I saw it do so. It's easily met: drag the gyre to (452, 300) as in bug 1, and leave it there.
