# Reviews

## 2027-01-08, at 38f0452

### What I tried

- **The built page in Chromium,** with a mouse, keys and touch: taking back twice, after the last
  pinch, in a dialog and across a hidden tab; held keys; starting over; a damaged best time; and
  windows from 320 to 1,920 pixels wide.
- **The proved totals, on the page.** After whisked-in slips and three random sessions, I added up
  all 316 patches from the magnifier. Butter, yolk, water, lemon and salt were exact each time.
- **The rules, in tests that aren't committed.** I took back each addition from six sauces, after
  six lengths of whisking, and followed the advice from 500 random starts. It led 496 to a ready
  sauce, and told the other four, which had no eggs left, to start over.

### Bugs, worst first

1. **While one finger whisks, the buttons ignore another, so a slip can't be taken back.**
   - Input: on a touch screen at 390 by 800 (Chromium's emulation), drag a finger on the sauce and
     keep it down. With a second finger, tap the salt pot, and then "Take back the pinch".
   - Right: 6 pinches, and the button gone. The ticket asks for this button with phones in mind,
     and README.md says that other fingers can pour and add while one has the whisk.
   - Seen: the pot adds the pinch, but three taps on the button do nothing. The offer runs out, and
     leaves 5 pinches. Water, Thread and Off ignore a second finger too. Water, Thread and taking
     back all work once the first finger is lifted.
2. **In a full bowl, a click on the back left edge of the sauce stops the jug.**
   - Input: at 1280 by 800, pour the first jug as a glug. Melt another, pour a glug for 4 seconds,
     and change to a drip. Click the sauce at (315, 270) in the window, well below the jug.
   - Right: the magnifier moves there, and the drip goes on. README.md says that a tap on the sauce
     only moves the magnifier.
   - Seen: the jug goes to Stop. The strip that does this is only about 10 pixels deep.
3. **In a full bowl, the tip of the magnifier's handle squeezes the lemon.**
   - Input: at 1280 by 800, pour both jugs. Click the sauce's left edge at (210, 417), and then
     press the end of the magnifier's handle, at (165, 437).
   - Right: that picks up the magnifier, which README.md says can be dragged, and adds nothing.
   - Seen: a squeeze goes into the bowl, and 5 are left.

### For the owner to decide

1. **Should taking back a yolk be able to ruin a sauce that was done right before the slip?** Pour
   a thread with "Whisk for me" for 60 seconds, and whisk in two squeezes and two pinches. Melt
   another jug, whisk in a thread for 12 seconds, and whisk for 10 more. With 185 g of butter, it's
   "Eggs Benedict, done right". Add a yolk, whisk for 4 seconds, stop whisking and press Z. Five
   seconds later it's 100% split, and "An oil slick". Nothing warns of that, though README.md
   allows it. At 179 g a few patches split, and at 173 g none does. It also recovers if the
   whisking never stops, but on a phone, bug 1 makes the cook stop.
2. **Should a rewarmed sauce get a new 20 seconds' warning of drying?** Whisk all six spoonfuls
   into a seasoned sauce, and leave it until it's drying out, which takes 34 minutes. Turn the flame
   off 30 seconds into the warning. A minute later the advice is "Light a low flame to warm it",
   with no word of drying. Do so, and the warning comes back just 4 seconds before a patch splits.
   I saw this in the rules, and didn't try it on the page.
3. **May the offer end early in a sauce that had boiled dry?** The ticket promises five seconds,
   but there a spoonful or a squeeze can be lost to the next puff of steam. README.md says so, and
   the project's own test shows it. Such a sauce has long since split, so I'd leave it.

## 2027-01-08, a second look, at 98047be

The code hasn't changed since the review above, so its bugs stand. These are new.

### What I tried

- **The built page in Chromium:** both dialogs in five sizes of window, clicks on the pouring jug,
  a lost graphics context, and forced colors. I also did as the advice said once it called the sauce
  ready.
- **What held on the page:** Caps Lock, Ctrl and Alt with the keys; Enter held on a button; a tap
  on a control behind a dialog; 90 fresh starts; and four yolks under the magnifier. A slower time
  in a second tab left the best time alone, and full storage gave a notice. With each piece of
  advice put in its place, in 20 sizes of window, the bowl moved only at 320 pixels wide.
- **The rules, in tests that aren't committed.** I followed the advice with a hand in place of
  "Whisk for me": three circles, three speeds, a thread or a glug, and no seasoning or all of it.
  All 36 ended ready.

### Bugs, worst first

1. **The advice says to take the whisk away while the jug is still pouring, which loses the peaks.**
   - Input: in a new bowl, add two squeezes and two pinches, and pour a drip with "Whisk for me".
     After 117 seconds, with 10 g still to pour, the advice is "That's hollandaise. Take the whisk
     away to watch it stand, and then serve it." Turn "Whisk for me" off, watch for 5 seconds, and
     serve.
   - Right: doing just as it says ends in "Eggs Benedict, done right". The ticket on seasoning asks
     for that, allows seasoning at any stage, and says that a sauce called ready is done right.
   - Seen: the butter goes on falling. Within 2 seconds the peaks have gone, and the advice is "Keep
     the whisk moving". The plate is "A good pouring sauce", though more whisking puts that right.
     A thread does the same, but only if the cook obeys within a second.
2. **A click on the bottom of the pouring jug doesn't stop it.**
   - Input: at 1280 by 800, click the jug. After 1.5 seconds, click the butter in it at (290, 286)
     in the window, or at (305, 290) or (270, 280).
   - Right: the jug stops, as it does for a click at (295, 240). It's all one jug.
   - Seen: it goes on pouring. So does a stream, at 15 g a second, while the advice says "Stop the
     jug". This is a nearly full jug, where bug 2 above is a click that misses a jug and stops it.
3. **On a phone, the help opens at its end.**
   - Input: at 390 by 800, with Chromium's emulated touch, tap the ? button.
   - Right: it opens at "How it works", since that's what the button is for.
   - Seen: it opens 808 pixels down, in the middle of a sentence on taking back, with the list of
     keys below. The title, whisking, splitting, the rescue and seasoning are all above the window.
     It also opens far down at 375 by 667 and at 844 by 390.
4. **After the browser resets its graphics, the bowl is gone and clicks add the wrong things.**
   - Input: at 1280 by 800, in a Chromium with accelerated canvases (I used SwiftShader), restart
     its GPU process with the DevTools command `Browser.crashGpuProcess`. The canvases get
     `contextlost` and then `contextrestored`. Click the lemon and the jug where they're now drawn.
   - Right: the picture comes back as it was, the lemon is squeezed, and the jug pours.
   - Seen: the bowl and the pan are missing, and the rest is drawn at two thirds of its size. The
     lemon adds a pinch of salt, the jug adds a squeeze, and the eggs and the glass add nothing.
     It stays so until "Start over", which loses the sauce. I forced the reset, and don't know how
     often a cook would meet one.

### For the owner to decide

1. **Should the advice mention taking back, while that would cure the slip?** Add a fourth pinch to
   a finished sauce that has three. Beside "Take back the pinch", the advice is "It's too salty.
   More butter will cure that, but first add a fresh yolk." Doing so replaces the offer, and the
   pinch is in for good. That's the egg and the butter that the ticket set out to save.
2. **Should it say to start over when lemon would save the sauce?** README.md says that it never
   offers lemon in place of water. Whisk all six spoonfuls into an unseasoned sauce at peaks, and
   leave it for 32 minutes. The advice is "You've run out of what it needs". But two squeezes, two
   pinches and 30 seconds of whisking make it "done right". I saw this in the rules alone.
3. **May a sauce with a few curds be "done right"?** The help says that this takes "peaks without
   curds". Whisk a seasoned sauce on the high flame until the magnified patch splits, turn it off
   for 6 seconds, and whisk for 25 on low. The lens shows a curd, and says "3 to curds", but the
   plate is "done right". It overlooks a mean of under 5 units a patch, and nothing says so.
