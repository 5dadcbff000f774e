# Reviews

## 2027-01-09, of 84c69c1

### What was tried

- **The line.** A test bird followed it in about 260 flights: after a minute of following the red arrow, after rough steering, after scraping a tunnel's sides, after turning back, and in hunts. It always got home. The line also cleared a short wall at 10 to 44 cells, and a pillar at 10 to 40.
- **The page, in Chromium.** Keys after a button or a dialog had the focus, 24 shapes of window, a lost GPU, a hidden tab, and storage that fills up and then has room again.
- **The proved rules, as the page runs them.** In three sessions of rough play, each frame was checked for the total of air, air in rock or in the sealed chamber, room for the bird, the number of moths, the clicks left and the line's two ends. None was broken.
- Left alone, the bird got home in each of caves 9960 to 9999.

### Bugs, worst first

**1. The line turns away from an open tunnel that the bird has just flown along, and leads into rock.**

- Input: on a first visit, in a window of 960 by 600, press F, N, N, M and W, and wait two seconds. That's free play in cave 3. Press these pixels in turn, and wait after each: (375, 417) for 11 seconds, (492, 425) for 6, (589, 417) for 5, (593, 206) for 9, (707, 195) for 6 and (621, 198) for 5. The bird goes along the last tunnel, touching nothing, and comes back to its mouth.
- Right answer: a line east through that tunnel. The nest is 93 cells away in a straight line, with no rock between, and the bird has just flown the first half of that both ways. A press on the nest gets it home within seven seconds. TICKET.md asks for "a good way to try", which is "straight across open space".
- What it did: the line sets off due west, away from the nest, and loops round to the north through solid rock, for some 200 cells. A test bird that flew the same way and then followed the line took 78 seconds.
- How often: in each of caves 1 to 60, a test bird flew the true way to 55 cells short of the nest, went back 50, and followed the line. In 51 caves that took five to seven seconds. It took 35 in cave 5, 84 in cave 3, 121 in cave 13, 194 in cave 12 and 205 in cave 8. README.md allows that the line "may go round a false" arc, but here it costs minutes, over air that the bird has been through.

**2. On a phone that's on its side, "Whole cave" hides the bird behind the trace.**

- Input: in a window of 844 by 390, in cave 1, tap Hunt, "Whole cave" and "Show the way", and wait two seconds. Tap (230, 305), and wait six.
- Right answer: the bird and its line can be seen. TICKET.md says that the line is plain to see in "Whole cave", and that the bird stays clear in this window.
- What it did: the panel "What the bird feels" lies over the south of the first chamber. The bird and the start of its line are behind it, and the bird can hardly be made out as it takes two knocks there.

**3. In a window of 480 by 320, the caption is written across the bird.**

- Input: turn the ticket's smallest phone, 320 by 480, on its side, and tap Hunt.
- Right answer: the bird stays clear. The tickets ask that of a phone, though they don't name this shape.
- What it did: "Guide it to the moths, and then to the nest. Keep off the rock." runs through the bird, and the trace hides the cave just south of it. The caption is over the bird in free play and at a hunt's result too, and in windows of 511 by 320 and 480 by 268. At 512 by 320 all is clear.

### Known gaps, for the owner to decide

- **In a hunt, the line leads into rock, and each knock frees a moth.** It takes the dark for open, and looks the same there as over air that the bird knows. A test bird that followed it, and asked for a click every seven seconds, took 4 to 33 knocks in caves 1 to 30, and 11 or more in 26 of them. Should the part that's a guess look different?
- **A best that couldn't be saved is still announced as "New best",** and only the logbook warns. Fill the browser's storage, finish a hunt, and make room again. A minute and another, worse hunt later, neither result has been saved, and a reload empties the logbook. Should the result say so, or the save be tried again?
