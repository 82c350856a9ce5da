# Reviews

## 2027-01-08, after the nudge was added

I found two small bugs, both in how the page looks. I found no wrong sum, lost stone, lost nudge or panic.

"After N ticks" counts from a fresh page that's paused as it opens. There are 60 ticks in a second at an amble.

### Bugs

1. **A goat walks off the east edge of the slate.**
   - Input: in `?valley=840`, tap once at the top right corner of the east bank, at (1390, 520) of the slate's 1400 by 900. Choose Biscuit, and play 243 ticks.
   - Right answer: Biscuit stays in sight. The spec lets a visitor touch any goat, and README.md says that a goat stays on the slate.
   - What it did: he walks out under the frame, until only his tail and rump show, and later comes back. Other valleys do it too, with or without nudges, such as 196 after 132 ticks and 953 after 297.
2. **Think again jumps on a phone that's scrolled to the end of the page.**
   - Input: in `?valley=11` at 320 by 640, choose Wobble, press E 18 times and then T, and play one tick. "−100 doesn't beat 15, so stay here" takes two lines. Scroll to the end, and play on.
   - Right answer: the button stays where it is. The ticket says that it shouldn't jump about as the words near it change, and README.md says that it holds still.
   - What it did: at Wobble's next sum, 21 seconds later, it dropped by 23 pixels, which is half its height. With the browser's text size at 20 and not 16, it drops by 29 pixels at 390 by 800, and three presses of E are enough. At the usual text size it held still at every width that I tried from 360 up.

### For the owner to decide

- **Is a long "Thinking…" all right, with no reason given?** A goat with another behind it in the queue fetches its stones, pays and crosses before it thinks. In `?valley=58`, after 3465 ticks, a nudged Euclid takes 19 seconds at an amble. In five valleys, about one nudge in five had to wait for a queue or a crossing.
- **Should holding T down count as one nudge?** Each repeat of the key is a new one, and the goat gets nowhere. In the ticket's case 4, with T repeating 30 times a second, Euclid still has "0 of 24" stones after 15 seconds. Left alone, he has paid by then. Holding P likewise flickers between Play and Pause.
- **May a nudge lead to two sums?** The ticket says one, and README.md allows a second at the water's edge. In `?valley=122`, press Q four times, and nudge Puddle after 1300 ticks. He writes depth 13, drops his stone, and writes depth 12 on the next tick. It's rare, and both sums were true.
- **May a thought bubble hide the ford's sign?** In the ticket's case 6, Gruff's bubble covers its depth.

### What I tried

- In Chromium: the ticket's cases 1, 4 and 6; odd valley numbers and stone numbers; held keys, Caps Lock, Shift and Ctrl; a drag let go outside the slate, and two mouse buttons at once; the button's place on screens from 320 to 1920 wide, with 36 sketches on one bank; 420 years at a gallop, with drawing switched off, for time and memory; and sorting the fallen bridges, and scrolling 75 years of them.
- Through callers that aren't committed: one nudge for each goat at every 15th tick of a year, in 60 valleys; three years of random nudges, rain and clover in 45, watching for panics, stuck queues, and goats that jump or leave the slate; and clover in the east corner of 1,000.
- Not tried: other browsers, real phones and other fonts. A font that's wider than Liberation Serif may bring on bug 2 sooner.

## 2027-01-08, a second look, where the first review didn't go

I found four more bugs, all in what the page shows, and saw each in Chromium. I found no wrong sum, lost stone or panic. The code hasn't changed since the review above, so its bugs and questions still stand.

Ticks count as above. Places are on the slate's 1400 by 900, and the window is 1440 by 900 unless I say otherwise.

### Bugs

1. **The slate goes blank, and then smears, if the browser's graphics restart.**
   - Input: open `?valley=11` paused, with an accelerated canvas, and restart the graphics process, as a driver reset would. I used DevTools' `Browser.crashGpuProcess`, with SwiftShader as the GPU. The canvas gets `contextlost` and then `contextrestored`. Press Play.
   - Right answer: the valley is drawn as before, since the browser has given the canvas back. A reload is no cure, because it loses the visit.
   - What it did: while paused, the slate stayed empty. In play, the sky, hills and ghost were missing, and no frame was wiped. Each goat left a trail of copies, "Toll 21" showed under "Toll 22", and the trolls wrote over last night's sums. It cleared when autumn came, which is 36 seconds at an amble. The chalk's grain didn't come back.
2. **Rain that's smudged over the east bank's upper end waters the west bank.**
   - Input: in `?valley=11`, tap the sky 12 times at x = 590, from y = 100 to 210 in steps of 10, and play 900 ticks.
   - Right answer: the east bank's clover gains. README.md says that smudged rain "waters the bank below". This cloud starts just east of where the river meets the horizon, and drifts further east. Of the drops that are drawn over the two banks, seven in eight are over the east.
   - What it did: the clover, W : E, went to 27 : 9, exactly as it does for the same taps at x = 300, far over the west bank. It's 10 : 4 with no taps, and 8 : 25 for taps at x = 900. `?valley=2` does the same.
3. **A thought bubble flickers between two places.**
   - Input: in `?valley=10`, choose Gruff and play at an amble. Watch ticks 191 to 201, about three seconds in.
   - Right answer: the bubble moves aside once and stays readable. README.md says that it "swings round the goat" to keep clear of the trolls.
   - What it did: it jumped between about (397, 450) and (150, 545) seven times in a sixth of a second, as Gruff walked steadily on. In `?valley=35`, his jumps ten times in ticks 1067 to 1080. It's common: in 30 of valleys 1 to 40, left alone for 50 seconds, some goat's bubble would jump three times or more within a second. That's mostly below the west troll's hill, and sometimes on a tall bridge.
4. **In a light high-contrast theme, the chosen goat's name vanishes from its button.**
   - Input: with `forced-colors: active` and a light scheme, as DevTools emulates them, open `?valley=11` and choose Gruff.
   - Right answer: his name can be read, as the other seven can, and as the chosen tab's can.
   - What it did: the name and the button's border are `#f4f1e6` on near white, so there seems to be a gap in the row. Biscuit, Pip and Wobble keep their pale colors too.

### For the owner to decide

- **Should a touch on a thought bubble draw on what's behind it?** In `?valley=11`, choose Gruff and tap his bubble, at (970, 585). The east bank's clover goes from 7 to 13, though the bubble is in the way. That changes what goats decide, and can't be undone.
- **Should a swipe scroll on a small tablet that's held sideways?** At 960 by 530 with touch, the slate runs off the bottom of the screen, and the controls and notes are below that. A swipe up the slate sketches three patches of clover and doesn't scroll. At 844 by 390 it scrolls.

### What I tried

- In Chromium: a graphics restart; smudges at four places across the sky; forced colors; swipes on four sizes of touch screen, a pinch, and turning a phone upright; whether a phone shows the chosen goat's bubble, for 40 goats; Think again beside a desktop scrollbar, in windows 680 to 798 high, where it held still; the Tab order; odd stone numbers, and keys after leaving that field; and 30 and 144 frames a second, which gave the same figures.
- Through callers that aren't committed: the trolls' count, takings and notice of a collapse against a plain tally, over 648 nights and 32 collapses with random rain, clover and nudges; a touch on each stone in three valleys, which never found another stone; a year of clover along the west edge in 12 valleys, where every goat's feet and every stone stayed on the slate; and every goat's bubble at every tick, for bug 3.
- Not tried: other browsers, real phones, a real GPU and a screen reader.
