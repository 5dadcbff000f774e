# Reviews

## 2027-01-09, of 84c69c1

### What was tried

- **The line.** A test bird followed it in about 260 flights: after a minute of following the red arrow, after rough steering, after scraping a tunnel's sides, after turning back, and in hunts. It always got home. The line also cleared a short wall at 10 to 44 cells, and a pillar at 10 to 40.
- **The page, in Chromium.** Keys after a button or a dialog had the focus, 24 shapes of window, a lost GPU, a hidden tab, and storage that fills up and then has room again.
- **The proved rules, as the page runs them.** In three sessions of rough play, each frame was checked for the total of air, air in rock or in the sealed chamber, room for the bird, the number of moths, the clicks left and the line's two ends. None was broken.
- Left alone, the bird got home in each of caves 9960 to 9999.

### Bugs, worst first

**1. The line turns away from an open tunnel that the bird has just flown along, and leads into rock.**

- Input: on a first visit, in a window of 960 by 600, press F, N, N, M and W, and wait two seconds. That's free play in cave 3. Press these pixels in turn, and wait after each: (375, 417) for 11 seconds, (492, 425) for 6, (589, 417) for 5, (593, 206) for 9, (707, 195) for 6 and (621, 198) for 5. The bird goes along the last tunnel, touching nothing, and comes back to its mouth.
- Right answer: a line east through that tunnel. The nest is 93 cells away in a straight line, with no rock between, and the bird has just flown the first half of that both ways. A press on the nest gets it home within seven seconds. TICKET.md asks for "a good way to try", which is "straight across open space".
- What it did: the line sets off due west, away from the nest, and loops round to the north through solid rock, for some 200 cells. A test bird that flew the same way and then followed the line took 78 seconds.
- How often: in each of caves 1 to 60, a test bird flew the true way to 55 cells short of the nest, went back 50, and followed the line. In 51 caves that took five to seven seconds. It took 35 in cave 5, 84 in cave 3, 121 in cave 13, 194 in cave 12 and 205 in cave 8. README.md allows that the line "may go round a false" arc, but here it costs minutes, over air that the bird has been through.

**2. On a phone that's on its side, "Whole cave" hides the bird behind the trace.**

- Input: in a window of 844 by 390, in cave 1, tap Hunt, "Whole cave" and "Show the way", and wait two seconds. Tap (230, 305), and wait six.
- Right answer: the bird and its line can be seen. TICKET.md says that the line is plain to see in "Whole cave", and that the bird stays clear in this window.
- What it did: the panel "What the bird feels" lies over the south of the first chamber. The bird and the start of its line are behind it, and the bird can hardly be made out as it takes two knocks there.

**3. In a window of 480 by 320, the caption is written across the bird.**

- Input: turn the ticket's smallest phone, 320 by 480, on its side, and tap Hunt.
- Right answer: the bird stays clear. The tickets ask that of a phone, though they don't name this shape.
- What it did: "Guide it to the moths, and then to the nest. Keep off the rock." runs through the bird, and the trace hides the cave just south of it. The caption is over the bird in free play and at a hunt's result too, and in windows of 511 by 320 and 480 by 268. At 512 by 320 all is clear.

### Known gaps, for the owner to decide

- **In a hunt, the line leads into rock, and each knock frees a moth.** It takes the dark for open, and looks the same there as over air that the bird knows. A test bird that followed it, and asked for a click every seven seconds, took 4 to 33 knocks in caves 1 to 30, and 11 or more in 26 of them. Should the part that's a guess look different?
- **A best that couldn't be saved is still announced as "New best",** and only the logbook warns. Fill the browser's storage, finish a hunt, and make room again. A minute and another, worse hunt later, neither result has been saved, and a reload empties the logbook. Should the result say so, or the save be tried again?

## 2027-01-09, of 85ef201

This one left the line and the shapes of window alone, since the last had covered them.

### What was tried

- **All 9,999 caves.** Each has 14 moths, and the middle of its sealed chamber is open air. Each was searched for moths that the bird can't get to before the nest.
- **Flying by itself.** The bird got home in 391 caves, including the 84 whose way is narrowest, and at worst in six and a half minutes. It also did in about 180 caves after being guided most of the way, past moths that it had lit, and at worst in under seven.
- **Hands, in Chromium.** Two fingers at once, pinching, double clicks, Shift, and holding Enter on a button, which rightly counts once. Touch was emulated, and not on a real phone.
- **Saving.** With site data blocked, the game plays and the logbook warns. A best that's made after site data was cleared in mid-hunt is saved.
- **Memory.** It stays level over 60 caves and 50 hunts. Each opening of the logbook keeps about 100 KB, which is too little to matter.

### Bugs, worst first

**1. On a phone, zooming in on the logbook leaves the game with no buttons, and no way to get them back.**

- Input: on a touch screen of 390 by 844, tap Hunt and Logbook. Spread two fingers on the logbook until it's half as large again, and close it by tapping above it.
- Right answer: the buttons are in view again, or a pinch zooms back out, as it does while the logbook is open. The hunting ticket says that all of it has to work by touch, with no control cut off.
- What it did: the page stayed zoomed in on the bird, with Click, the figures and all nine other buttons off the screen. Pinching, dragging and a double tap only steered the bird, which took five knocks. After a reload, it was still zoomed in, with no button in view.

**2. While one finger steers, the row of buttons ignores another.**

- Input: on a touch screen of 390 by 844, tap Hunt, and hold a finger on the cave. With a second finger, tap "Slow motion", "Show the way" and "Whole cave".
- Right answer: each turns on, as S, W and M do while the bird is steered. Dragging is one of the ways to fly, and a player wants slow motion or the line in mid-flight.
- What it did: nothing, for all three. The same finger does work the Click button, and the same taps work once the first finger is lifted.

**3. In at least 45 caves, a hunt shows and counts moths that can't be brought home.**

- Input: in a window of 960 by 600, enter 219 in the logbook, press H and M, and wait two seconds. Press these pixels in turn, and wait after each: (581, 434) for 10 seconds, (579, 360) for 5, (557, 334) for 4, (581, 199) for 8, (405, 201) for 9, (403, 401) for 10, (350, 403) for 4, (319, 438) for 4, (185, 435) for 7 and (183, 402) for 3. Press Space, which lights two moths beyond the nest. About 0.6 seconds later, press (142, 374) to go for them.
- Right answer: there's a way to each moth that doesn't end the hunt. The page says "2 of 14 moths" and "Guide it to the moths, and then to the nest", and moths are what a best is judged by first.
- What it did: the bird took a knock and came within nine cells of the nest, which fixed its result at one moth. No other way does better. Two pillars stand beside the nest, and the bird fits only between them. A search of every cell that it can get to came no nearer than 17 cells to where either moth lives, and it has to be within 10.5. So 12 of 14 is the most that this cave allows, and nothing says so.
- How often: 45 caves have one or two such moths, starting with 219, 594, 725, 1277 and 1394. In 75 more, starting with 36, 95 and 96, any way past the nest leaves the bird about a cell to spare at most.

**4. Space with Shift down throws the hunt away.**

- Input: begin a hunt by pressing the Hunt button with the mouse, play for a few seconds, and press Space while Shift is down.
- Right answer: a click, or nothing. Space by itself clicks, though that button still has the focus.
- What it did: the hunt began again without asking. "10 clicks left" and "5 seconds" went back to 11 and 0.

### Known gaps, for the owner to decide

- **A double click on "Hunt again" sends the new hunt's bird into the rock.** The button goes at the first click, so the second lands on the cave. In cave 3, with the clicks 0.15 seconds apart, the bird had five knocks after 11 seconds, with nothing else pressed. Should a press so soon after a cave begins be ignored?
- **A knock beside a moth's home can cost no moth.** The moth is freed within the bird's reach, and caught again before it's drawn. In a window of 960 by 600, begin a hunt in cave 2, and at once press (595, 59). The page goes from one moth and no knocks to one moth and one knock. That happened in 7 of 84 flights that went through a moth and on into the wall, in caves 1 to 60. Should a freed moth be safe for a moment?
