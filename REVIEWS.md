# Reviews

## 2027-01-08, after the nudge was added

I found two small bugs, both in how the page looks. I found no wrong sum, lost stone, lost nudge or panic.

"After N ticks" counts from a fresh page that's paused as it opens. There are 60 ticks in a second at an amble.

### Bugs

1. **A goat walks off the east edge of the slate.**
   - Input: in `?valley=840`, tap once at the top right corner of the east bank, at (1390, 520) of the slate's 1400 by 900. Choose Biscuit, and play 243 ticks.
   - Right answer: Biscuit stays in sight. The spec lets a visitor touch any goat, and README.md says that a goat stays on the slate.
   - What it did: he walks out under the frame, until only his tail and rump show, and later comes back. Other valleys do it too, with or without nudges, such as 196 after 132 ticks and 953 after 297.
2. **Think again jumps on a phone that's scrolled to the end of the page.**
   - Input: in `?valley=11` at 320 by 640, choose Wobble, press E 18 times and then T, and play one tick. "−100 doesn't beat 15, so stay here" takes two lines. Scroll to the end, and play on.
   - Right answer: the button stays where it is. The ticket says that it shouldn't jump about as the words near it change, and README.md says that it holds still.
   - What it did: at Wobble's next sum, 21 seconds later, it dropped by 23 pixels, which is half its height. With the browser's text size at 20 and not 16, it drops by 29 pixels at 390 by 800, and three presses of E are enough. At the usual text size it held still at every width that I tried from 360 up.

### For the owner to decide

- **Is a long "Thinking…" all right, with no reason given?** A goat with another behind it in the queue fetches its stones, pays and crosses before it thinks. In `?valley=58`, after 3465 ticks, a nudged Euclid takes 19 seconds at an amble. In five valleys, about one nudge in five had to wait for a queue or a crossing.
- **Should holding T down count as one nudge?** Each repeat of the key is a new one, and the goat gets nowhere. In the ticket's case 4, with T repeating 30 times a second, Euclid still has "0 of 24" stones after 15 seconds. Left alone, he has paid by then. Holding P likewise flickers between Play and Pause.
- **May a nudge lead to two sums?** The ticket says one, and README.md allows a second at the water's edge. In `?valley=122`, press Q four times, and nudge Puddle after 1300 ticks. He writes depth 13, drops his stone, and writes depth 12 on the next tick. It's rare, and both sums were true.
- **May a thought bubble hide the ford's sign?** In the ticket's case 6, Gruff's bubble covers its depth.

### What I tried

- In Chromium: the ticket's cases 1, 4 and 6; odd valley numbers and stone numbers; held keys, Caps Lock, Shift and Ctrl; a drag let go outside the slate, and two mouse buttons at once; the button's place on screens from 320 to 1920 wide, with 36 sketches on one bank; 420 years at a gallop, with drawing switched off, for time and memory; and sorting the fallen bridges, and scrolling 75 years of them.
- Through callers that aren't committed: one nudge for each goat at every 15th tick of a year, in 60 valleys; three years of random nudges, rain and clover in 45, watching for panics, stuck queues, and goats that jump or leave the slate; and clover in the east corner of 1,000.
- Not tried: other browsers, real phones and other fonts. A font that's wider than Liberation Serif may bring on bug 2 sooner.
