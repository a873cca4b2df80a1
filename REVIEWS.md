# Reviews

## 8 January 2027, of d1fa3b8

Two bugs, both to do with the browser's storage. None was found in going back.

### Bugs

**1. Medals that have been won are lost if the browser is killed soon after a tour is played.**

- Input: in a new profile, open `?tour=1`. Press Space at 54 and 80, and click "Next: Trade
  Mission". Engagements shows three medals for Courtesy Call. Wait ten seconds, kill Chromium with
  SIGKILL, start it again, and open `?tour=1`.
- Right answer: the three medals are still there. README.md says that best medals are kept in the
  browser, and that a stop earns its occasion's medals.
- What it did, three times of three: the tour came back at stop 2, but Courtesy Call had no medals,
  even after a reload, and nothing said so. They returned once stop 2 was decided. When the tour was
  given up for No. 8 instead, they didn't.
- A single ceremony's medals went the same way, when it was won just after 20 ticks of a tour. They
  outlasted the kill in three profiles that had played no tour. Closing the browser lost nothing.

**2. If the browser can't save, the notice that says so covers the big button.**

- Input: block sites from saving data in Chromium's settings, or fill the site's storage. Open
  `?tour=1` at any of the four sizes and take the baton. At tick 55, tap the middle of the big
  button.
- Right answer: the band switches smoothly to Turnipstan. README.md says that the big button is
  always in view at those sizes, and that a tour can be played without saving.
- What it did: from the start of the count-in, "Your changes couldn't be saved on this device" lay
  over about nine tenths of the button on an upright phone, and three quarters at the other two
  sizes. The band played on and the tap did nothing, in a stop that has only one go. Left alone, the
  notice was still there at the paper. "Dismiss" clears it, and the ribbons can still be tapped.
- In a single ceremony it covers the paper's big button.

### For the owner to decide

- **Should a tour be able to go back?** The ticket makes no exception for tours, and the program
  does. That's README.md's open question.
- **Should a smaller phone on its side fit too?** At 667 by 375, most of Peace Summit's big button is
  below the screen. At 740 by 360, even Courtesy Call's is cut. Neither is one of the four sizes.
- **Storage that fills up during a tour gives a second go.** It filled in stop 2, the page said so,
  and stops 2 and 3 were won. A reload then went back to the middle of stop 2, without its last two
  switches.
- **Two tabs that save at once can take back a switch,** as README.md warns. A script switched in one
  window and clicked "Play on" in the other in the same millisecond, and two switches of eight were
  lost. A person could hardly do that.

### What was tried, and held

All of it was on the released site, in Chromium. Nobody listened, or used a real phone.

- 280 random games of all six occasions, with 3,779 switches and 1,932 steps back, beside a model
  written for this review. They agreed on the tick, the lane, the gauge, the open bridges, the
  pointer and the paper, and Midnight Arrival stayed unmarked.
- Backspace in a dialog wherever the focus is, in a playback and with Space held. Double clicks and
  taps on Pause and "Back two bars", and Enter held over the question about giving up a tour.
- A saved file after going back three times, which had the sound of an unbroken game. Four files
  with a switch at every chance, of which none clipped or took six seconds to make.
- A tour in two windows, with 25 reloads and 12 changes of baton, and the browser's Back button. The
  tour and the best tour outlasted a killed browser. A damaged tour left the medals and the best
  tour alone.
- Fourteen odd addresses, and the four sizes with 40 switches and with a long headline.
