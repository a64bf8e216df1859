# Reviews

## 2027-01-08, at 38f0452

### What I tried

- **The built page in Chromium,** with a mouse, keys and touch: taking back twice, after the last
  pinch, in a dialog and across a hidden tab; held keys; starting over; a damaged best time; and
  windows from 320 to 1,920 pixels wide.
- **The proved totals, on the page.** After whisked-in slips and three random sessions, I added up
  all 316 patches from the magnifier. Butter, yolk, water, lemon and salt were exact each time.
- **The rules, in tests that aren't committed.** I took back each addition from six sauces, after
  six lengths of whisking, and followed the advice from 500 random starts. It led 496 to a ready
  sauce, and told the other four, which had no eggs left, to start over.

### Bugs, worst first

1. **While one finger whisks, the buttons ignore another, so a slip can't be taken back.**
   - Input: on a touch screen at 390 by 800 (Chromium's emulation), drag a finger on the sauce and
     keep it down. With a second finger, tap the salt pot, and then "Take back the pinch".
   - Right: 6 pinches, and the button gone. The ticket asks for this button with phones in mind,
     and README.md says that other fingers can pour and add while one has the whisk.
   - Seen: the pot adds the pinch, but three taps on the button do nothing. The offer runs out, and
     leaves 5 pinches. Water, Thread and Off ignore a second finger too. Water, Thread and taking
     back all work once the first finger is lifted.
2. **In a full bowl, a click on the back left edge of the sauce stops the jug.**
   - Input: at 1280 by 800, pour the first jug as a glug. Melt another, pour a glug for 4 seconds,
     and change to a drip. Click the sauce at (315, 270) in the window, well below the jug.
   - Right: the magnifier moves there, and the drip goes on. README.md says that a tap on the sauce
     only moves the magnifier.
   - Seen: the jug goes to Stop. The strip that does this is only about 10 pixels deep.
3. **In a full bowl, the tip of the magnifier's handle squeezes the lemon.**
   - Input: at 1280 by 800, pour both jugs. Click the sauce's left edge at (210, 417), and then
     press the end of the magnifier's handle, at (165, 437).
   - Right: that picks up the magnifier, which README.md says can be dragged, and adds nothing.
   - Seen: a squeeze goes into the bowl, and 5 are left.

### For the owner to decide

1. **Should taking back a yolk be able to ruin a sauce that was done right before the slip?** Pour
   a thread with "Whisk for me" for 60 seconds, and whisk in two squeezes and two pinches. Melt
   another jug, whisk in a thread for 12 seconds, and whisk for 10 more. With 185 g of butter, it's
   "Eggs Benedict, done right". Add a yolk, whisk for 4 seconds, stop whisking and press Z. Five
   seconds later it's 100% split, and "An oil slick". Nothing warns of that, though README.md
   allows it. At 179 g a few patches split, and at 173 g none does. It also recovers if the
   whisking never stops, but on a phone, bug 1 makes the cook stop.
2. **Should a rewarmed sauce get a new 20 seconds' warning of drying?** Whisk all six spoonfuls
   into a seasoned sauce, and leave it until it's drying out, which takes 34 minutes. Turn the flame
   off 30 seconds into the warning. A minute later the advice is "Light a low flame to warm it",
   with no word of drying. Do so, and the warning comes back just 4 seconds before a patch splits.
   I saw this in the rules, and didn't try it on the page.
3. **May the offer end early in a sauce that had boiled dry?** The ticket promises five seconds,
   but there a spoonful or a squeeze can be lost to the next puff of steam. README.md says so, and
   the project's own test shows it. Such a sauce has long since split, so I'd leave it.
