# Reviews

## 8 January 2027, of d1fa3b8

Two bugs, both to do with the browser's storage. None was found in going back.

### Bugs

**1. Medals that have been won are lost if the browser is killed soon after a tour is played.**

- Input: in a new profile, open `?tour=1`. Press Space at 54 and 80, and click "Next: Trade
  Mission". Engagements shows three medals for Courtesy Call. Wait ten seconds, kill Chromium with
  SIGKILL, start it again, and open `?tour=1`.
- Right answer: the three medals are still there. README.md says that best medals are kept in the
  browser, and that a stop earns its occasion's medals.
- What it did, three times of three: the tour came back at stop 2, but Courtesy Call had no medals,
  even after a reload, and nothing said so. They returned once stop 2 was decided. When the tour was
  given up for No. 8 instead, they didn't.
- A single ceremony's medals went the same way, when it was won just after 20 ticks of a tour. They
  outlasted the kill in three profiles that had played no tour. Closing the browser lost nothing.

**2. If the browser can't save, the notice that says so covers the big button.**

- Input: block sites from saving data in Chromium's settings, or fill the site's storage. Open
  `?tour=1` at any of the four sizes and take the baton. At tick 55, tap the middle of the big
  button.
- Right answer: the band switches smoothly to Turnipstan. README.md says that the big button is
  always in view at those sizes, and that a tour can be played without saving.
- What it did: from the start of the count-in, "Your changes couldn't be saved on this device" lay
  over about nine tenths of the button on an upright phone, and three quarters at the other two
  sizes. The band played on and the tap did nothing, in a stop that has only one go. Left alone, the
  notice was still there at the paper. "Dismiss" clears it, and the ribbons can still be tapped.
- In a single ceremony it covers the paper's big button.

### For the owner to decide

- **Should a tour be able to go back?** The ticket makes no exception for tours, and the program
  does. That's README.md's open question.
- **Should a smaller phone on its side fit too?** At 667 by 375, most of Peace Summit's big button is
  below the screen. At 740 by 360, even Courtesy Call's is cut. Neither is one of the four sizes.
- **Storage that fills up during a tour gives a second go.** It filled in stop 2, the page said so,
  and stops 2 and 3 were won. A reload then went back to the middle of stop 2, without its last two
  switches.
- **Two tabs that save at once can take back a switch,** as README.md warns. A script switched in one
  window and clicked "Play on" in the other in the same millisecond, and two switches of eight were
  lost. A person could hardly do that.

### What was tried, and held

All of it was on the released site, in Chromium. Nobody listened, or used a real phone.

- 280 random games of all six occasions, with 3,779 switches and 1,932 steps back, beside a model
  written for this review. They agreed on the tick, the lane, the gauge, the open bridges, the
  pointer and the paper, and Midnight Arrival stayed unmarked.
- Backspace in a dialog wherever the focus is, in a playback and with Space held. Double clicks and
  taps on Pause and "Back two bars", and Enter held over the question about giving up a tour.
- A saved file after going back three times, which had the sound of an unbroken game. Four files
  with a switch at every chance, of which none clipped or took six seconds to make.
- A tour in two windows, with 25 reloads and 12 changes of baton, and the browser's Back button. The
  tour and the best tour outlasted a killed browser. A damaged tour left the medals and the best
  tour alone.
- Fourteen odd addresses, and the four sizes with 40 switches and with a long headline.

## 8 January 2027, second review, of bf7dd25

Two small bugs, both in what's shown. Neither loses anything or changes a score. The code is the
same as in the review above, whose two bugs weren't tried again.

### Bugs

**1. With high contrast on, the pointer can't be seen, and the bridges hardly can.**

- Input: start Chromium with `--force-high-contrast`, which forces the page's colors as a Windows
  contrast theme does. Open `?occasion=courtesy&no=1`, take the baton, and look at tick 55.
- Right answer: the pointer is on Turnipstan, and a bridge crosses the line. SPEC.md says that a
  pointer shows which tune is next, and the briefing says to press while a bridge crosses the line.
- What it did: the pointer was white on white, and showed only as a nick in the notes under it. All
  that was left of the bridge was a few faint chevrons, with no edges to show when it opens or
  closes. The gauge's bar and the lamps were gone too. With dark colors forced, State Visit No. 1
  was the same in black. The big button's words and the map's bridges could still be read.

**2. A tour's paper can open with its headline out of sight.**

- Input: at 844 by 390, open `?tour=1`, switch at 54 and 80, and play to the paper. Open
  `?occasion=courtesy&no=1`, and win it the same way. Scroll its paper down to "Stop the medley",
  and tap that. Then choose "Your tour" in Engagements.
- Right answer: the tour's paper opens at its top. README.md says that at this size "the paper opens
  with its headline and medals showing".
- What it did: it opened as far down as the other paper had been scrolled, with no headline, and
  only the foot of the medals. At the other three sizes, these steps left both in view.

### For the owner to decide

- **Should "Tour again" ask first?** It erases the special edition and all its medleys at once, as
  README.md says, and it's easy to press by accident. It takes the place of "Special edition", so
  two taps 0.6 seconds apart erased the edition, and so did three quick ones. Closing Engagements
  puts the focus on it, and Space then did the same. A plain double click is safe.
- **Should a late tap on Pause be able to lose a medley?** As a single ceremony ends, "New anthems"
  takes Pause's place. A tap just after that, at 390 by 800, threw away the paper and the medley.
- **Should the four sizes hold with larger text?** With the browser's font at 20 pixels, and not 16,
  Mute is off the side of both upright phones. At 844 by 390, Peace Summit's "Take the baton" is cut
  by 21 pixels, and at a font of 24 it's almost wholly below the screen.
- **Should the band keep time on a device with a long audio buffer?** With Chromium's made 87
  milliseconds long, 14 of the gaps between Courtesy Call's 52 notes were out by about 60, which is
  a third of a tick. With the usual 10, none was. No real device like that was tried.

### What was tried, and held

It was on the released site, in Chromium, unless it says otherwise. Nobody listened.

- A whole tour in real time, on Chromium's running audio clock. The tune's notes were booked evenly,
  to within 10 milliseconds, and the audio's load and the memory stayed level. Peace Summit kept
  time on a processor six times slower too, except when a medley was being saved.
- 48 saved files, of all six occasions, with a switch just before every second bar line, where the
  recording is joined. Each had the right length, and none clipped.
- A killed browser whose local storage still had an older and worse best tour. The better one came
  back all six times, even after "Tour again".
- 3,658 random presses, keys and reloads in two tabs, through 30 special editions. Nothing panicked,
  no switch was taken back, the gauge agreed with the kept tour, and no best result got worse.
- 60 changes of baton between two windows in real time, and a tab that was hidden and frozen while
  the other played.
- Space and Escape after clicking elsewhere on the page, the ribbons by keyboard, Enter held on Pause
  and "New anthems", two fingers at once, a finger held down as the ceremony ends, and a slow script.
- The papers of 90 made-up tours, at the four sizes. The medals and the big button always showed.
- `stet test --js` on addresses.tests and programme.tests. All 5,994 ceremonies are the same in the
  page's JavaScript as natively, and can be won there.
