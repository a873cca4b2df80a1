# Sorry, Wrong Anthem

This is a musical game that runs in a web page. A delegation is on the steps, and the brass band has
started another country's anthem. You slip the band from tune to tune wherever their notes agree,
and try to reach the right one before the final chord. Then you read what the evening paper made of
it while you hear your medley, which you can save as a WAV file.

The page composes its own anthems, synthesizes its own sound and has no server. It's written in
Stet, whose pages are experimental, and it has only been tried in Chromium.

## A first game

Run this in the project's folder. It needs Stet, and node 22.15 or later.

    stet run --watch

1. Open <http://127.0.0.1:8080/?occasion=courtesy&no=1>, which is Courtesy Call No. 1. The briefing
   says that the band is playing the anthem of Flamingola, and that the guests are from Fjordinary.
2. Click "Take the baton". The drums count the band in, and three tunes scroll past a line as
   ribbons. A gold **bridge** joins two ribbons wherever their last three notes have matched. A
   switch there is **smooth**, which means that nobody notices it.
3. About 13 seconds after your click, the first bridge is on the line, and the big button says "Now!
   Nobody will notice". Press Space, and the band slips into the anthem of Turnipstan.
4. At about 17 seconds the button says so again. Press Space, and the band is in Fjordinary's.
5. Let it play to the end. At about 26 seconds the paper comes, with the headline "Ambassador of
   Fjordinary weeps at faultless anthem", three medals and "Embarrassment in all: 0".

## How to play

- **Space**, or the big button, switches to the ribbon that the pointer is on. Press while a gold
  bridge crosses the line, and nobody will notice.
- The pointer swings by itself to the next bridge, even one that leads nowhere, so look at the map.
  **↑** and **↓** take it over until the next switch. Tapping a ribbon switches straight to it.
- **Escape** pauses.
- **Backspace**, or "Back two bars" in a pause, takes the band back two bars, except on a tour.
- The tab above the evening paper puts it aside, so that you can watch the playback, and brings it
  back.

There are six occasions, from Courtesy Call to Midnight Arrival, and each has 999 ceremonies. The
Engagements button lists the occasions, with your best medals. Once you've begun a ceremony, the
page's address names it, so you can send it to a friend.

**The Grand Tour** is six ceremonies in a row, which are called its stops. You get one go at each,
and the embarrassment follows the band around. Engagements offers today's tour, which is the same
for everyone.

The game counts time in **ticks**. A tick is a sixteenth note, so a beat has 4 and a bar has 16. The
drums count the band in for a bar, the tunes begin at tick 0, and the final chord is their last bar.

## Rules that always hold

The first three are SPEC.md's.

1. Embarrassment depends on how many notes in a row matched, in pitch and length, before the switch.
2. Switching never adds or drops a beat.
3. Every ceremony has at least one route made entirely of smooth switches.
4. An address always means the same ceremony, even with a tour's number added to it.
5. The medley, its embarrassment and its saved file are those of an unbroken performance with the
   switches that stand, however often the player goes back, pauses, mutes or puts the paper aside.
6. Going back never changes a result once the final chord has begun.
7. Within a tour, nothing takes back a switch or gives a stop a second go. Its total is exactly the
   price of all its switches.
8. The best tour never gets worse. While the browser can save, the best medals never go down.
9. "Tour again" never erases a special edition unless the player has agreed to it.

## The other rules

### Switching

When you press, the band finishes its note and goes on from the same place in the other tune. It
then needs a beat before it can switch again. There's no switching once the final chord has begun.

The matching notes are counted back from the one that was sounding. A note matches if the band
played it, and the other tune has the same pitch and length at that moment.

| Notes matched | 0 | 1 | 2 | 3 or more |
|-|-|-|-|-|
| Embarrassment | 70 | 40 | 15 | 0 |

Where bridges are marked, one is on the line just when a switch along it would be smooth. The way
straight back to the tune that the band has just left isn't offered, though it's smooth for as long
as the two go on agreeing. Each bridge on a ceremony's smooth route stays open for a beat or more,
and for two beats in the first two occasions.

At Midnight Arrival the map shows its bridges during the briefing. From the moment that the band
starts until the ceremony ends, paused or not, neither the map nor the ribbons have any.

### Medals

Ending in the right anthem wins three medals with no embarrassment, two with less than 40, and one
with less than 100. They're awarded as the final chord begins, and arriving just then counts. One
rough jump to the right anthem still wins what its embarrassment earns.

The browser keeps your best medals for each occasion. They outlast a crash, as a tour does, and
those from earlier versions of the page carry over. A single ceremony's medley isn't kept, unless
it's saved as a file.

### Pausing and going back

After a pause the band takes a run-up of two beats, in which it can't be switched.

Going back takes the band 32 ticks from where it had got to, but no further than the start of the
count-in. During a run-up, or a pause in one, that's counted from the tick that the run-up leads to.
The game is left paused there, and another press goes back two more bars. A key that's held counts
once, whether it's Backspace, or Enter on the button.

A switch stands if the band had changed tune by that tick, or did so just then. Any later one is
taken back, with its embarrassment, its bells and its trombones. The ribbons, the map and the gauge
show this at once, and the pointer goes back to swinging by itself. Going back costs nothing, so the
medals and the paper go by the switches that stand.

Once the final chord has begun, there's no "Back two bars" and Backspace does nothing, even in a
run-up that starts before the chord. Nor can you go back in a briefing or a playback, while a dialog
is open, or on a tour, whose briefing doesn't list the key.

### Tours

Tour No. 5, at `?tour=5`, stops at ceremony No. 5 of each occasion, in order. The numbers run from 1
to 999, and any other is ignored. Today's tour is No. 1 on 1 January 2027, by UTC, and goes up by one
each day, with 1 after 999. Engagements offers today's tour, and the kept one if that's another.
After a win at a single Midnight Arrival, the big button offers today's tour.

The gauge starts each stop at the tour's total so far. A stop is decided as its final chord begins,
and until then the band plays on, whatever the total. It's won if the band is in the right anthem
and the total is under 100. Otherwise the band is sent home, and the paper says why. Winning the
sixth stop completes the tour. A stop earns its occasion's medals by its own embarrassment, even if
the band is sent home. It has no "Try again", "Start again" or "New anthems".

The browser keeps one tour, from its first "Take the baton", and single ceremonies don't affect it.
It's saved at every tick. Its address, or Engagements, brings it back where it had got to. A stop
that was left in mid-performance comes back paused at the tick that it had reached, with all its
switches. One that's decided comes back at its paper, until the big button has led on from there.
Taking the baton in another tour replaces the kept one, and asks first if that's unfinished.

Every tab shows the same tour. While one plays a stop, the others show it paused, and "Play on" in
one of those takes the baton over. A tab whose tour has been replaced goes back to that tour's first
briefing.

When the tour ends, the last paper's big button opens the special edition. It gives the tour's
number, the stops won and the total, and lists each stop that was played, whose medley can be heard
and saved.

"Tour again" asks first, and says that the edition and its medleys will be lost. Declining or Escape
changes nothing, and no run of presses on one spot, or of Space or Enter, agrees. A yes replaces the
kept tour with the same one at its first briefing. If another tab changes the kept tour meanwhile,
the question goes, and in a tab that hasn't heard, a yes erases nothing.

The best tour is the one with the most stops won, and then the least embarrassment, of those that
were completed or sent home. A tie keeps the earlier one, and a tour that's given up doesn't count.

### Sound

A smooth switch rings the bells, and a rougher one brings more trombones for longer. The horns play
the ceremony's chords, and the final chord is major.

The band is silent while the game is paused or muted, though the echo may go on dying away. When
sound comes back, in a performance or a playback, the player hears what an unbroken performance
would be playing, in time, with nothing doubled. Every brass note that's under way comes in at once,
at its own pitch, and ends on time, unless too little of it is left to speak. A trombone comes in
where its slide has got to. Drums, cymbals and bells whose moment has passed aren't struck, and
everything that starts later is played once. The same goes when the browser's audio wakes, or a
hidden playback is shown again.

### The screen

The page fits four screen sizes: 360 by 640, 390 by 800, 844 by 390 and 1366 by 620. At those sizes,
in a single ceremony or a tour, the big button and the whole map are always in view without
scrolling the page, and so is "Back two bars" when it's offered. Nothing but a dialog covers the big
button. The paper opens with its headline and medals showing, and the special edition with its
headline, stops won and total.

A briefing, a paper or a special edition scrolls inside itself if it has to. Each opens at its top,
and one that's being read keeps its place. The paper can be put aside and brought back while the
music goes on. It stays aside until then, or until the next performance. A tap that comes late, as a
ceremony ends, does what the new button says.

A notice, such as that the browser couldn't save, shows in the header until it's dismissed, and on a
phone it takes the title's place. It covers no button, ribbon or map, takes no focus, and doesn't
make the page scroll. One that comes while a dialog is open waits for that to close.

With light or dark colors forced, as by a high contrast theme, the ribbons, the map and the gauges
take the theme's colors. The pointer, each bridge's start and end, the names, the lamps, the gauge's
bar and the band's place on the map are all plain to see.

## Limits

- The four screen sizes hold at the browser's usual text size. Smaller screens may scroll.
- A long audio buffer can make the rhythm uneven.
- Sound that has left the browser can't be called back. So if a press comes just as the tunes part,
  the old tune can go on for as long as the output's delay, and that time comes off the start of the
  new one. The first sounds after a start or a silence can be late by as much.
- If saving fails in mid-tour, the page says so and the tour goes on, but a reload returns to the
  last save.
- A browser has no lock on its storage, so if two tabs save within a few milliseconds, one's step
  can be lost, even a switch, and both then show the other's. No proof covers that.
- A tab that's frozen while it asks about "Tour again" can't tell if another has played the very same
  tour meanwhile, switch for switch. Its yes then erases that edition.
- After a crash, the tour and the medals come back a moment after the page opens. By then the plain
  address has chosen its ceremony, which may be an easier one than the medals call for.

## What's proved

The proofs are about the rules. It's only tested that the page gives the rules the right press at
the right tick, and that it draws, plays and keeps what they answer. The proofs say nothing about a
call that panics.

- **Switching never adds or drops a beat.** After any switches, the medley is exactly as long as
  each tune, with no gap or overlap. Notes that have begun stay as they were, and the rest are the
  new tune's, at their own ticks (tune.stet, performance.stet). The cornets' part has just those
  notes (arrangement.stet). How high and when they really sound, and the accompaniment, are only
  tested.
- **Sounds are lined up for the speakers in turn, with none skipped or doubled.** A switch replaces
  only the ones that it changes. After a silence, the brass notes that are under way come back in,
  and drums, cymbals and bells whose moment has passed don't (timetable.stet). Noticing each silence
  is only tested.
- **A smooth switch calls for bells alone, and any other for trombones alone,** with more of them
  and longer notes the rougher it is (arrangement.stet). That they're then played, and when, is only
  tested.
- **Embarrassment follows the match.** A switch is judged by exactly the unbroken run of matching
  notes before it. The total is the sum of the table's prices for those runs, and no switch lowers
  it (performance.stet, embarrassment.stet).
- **Going back leaves an unbroken performance.** The band goes back just 32 ticks, or to the start of
  the count-in, and keeps just the switches that had changed the tune by then. However often that's
  done, the medley, the embarrassment, the medals and every instrument's part are those of a band
  that made only those switches. In the final chord, going back changes nothing (performance.stet,
  arrangement.stet). Counting from the end of a run-up, refusing on a tour, and the saved file's
  sound are only tested.
- **Medals follow the embarrassment,** with the lines just where the rules put them, and less of it
  never wins fewer (embarrassment.stet). A new result lowers none of your best medals, and raises no
  other occasion's (career.stet). Keeping them, and carrying over old ones, is only tested.
- **The band refuses a switch only when the rules say so:** before the first note, until a beat
  after the tune last changed, in the final chord, or to the tune that it's in. It takes any other,
  and a refusal changes nothing. Whatever has been played, the final chord is exactly the last bar
  (performance.stet, ceremony.stet). Refusing during a pause and its run-up is only tested.
- **A ceremony's smooth route works.** Each of its bridges lasts a beat or more, and pressing at any
  tick of each ends in the right anthem with no embarrassment (ceremony.stet). That every ceremony
  has such a route isn't proved, but is checked each time that one is made, as below. So is the
  length of its bridges, which at the occasion's tempo comes to at least 0.45 seconds, and 1.3 in the
  first two occasions (occasion.stet).
- **While any bridge is on the line, the pointer is on one that is,** in a performance, unless the
  player has moved it or the band is in the right anthem (runs.stet). Finding the bridges, and
  when each is on the line, is only tested.
- **A tour never takes back a switch that it has recorded, or gives a stop a second go.** The stops
  come in order, each is decided just at its final chord, and the band goes on only from one that it
  won. The total is the sum of the table's prices for the recorded switches, and a stop's medals go
  by its own (tour.stet). That every switch and tick is recorded as it was played, and gives the
  same medley again, is only tested.
- **A tab that has fallen behind the kept tour can't play on from its old copy.** The kept tour is
  replaced only if it has ended, or the player has given it up (logbook.stet). Asking whether to
  give it up is only tested.
- **"Tour again" erases nothing without a yes.** The page starts a tour afresh only after a question
  has been answered yes (app.stet), and only if the kept tour has ended and is just as the tab had it
  (logbook.stet). What the question says, that the tab passes on the tour that it asked about, and
  that a slip can't answer it, are only tested.
- **The best tour never gets worse.** It's as good as every ended tour that it has been compared
  with, a tie keeps the earlier one, and an unfinished one never counts (best_tour.stet). That each
  tour is compared as it ends is only tested.
- **Today's tour** is No. 1 throughout 1 January 2027, by UTC, and goes up by one each day, with 1
  after 999 (calendar.stet). The date comes from the device's clock.

## What's checked at run time

That the composer always supplies a sound ceremony isn't proved. Each time that one is made, it's
checked for a smooth route, bridges as long as the occasion promises, a final chord that's the
occasion's last bar, and chords that last as long as the tunes. A failure would panic, and a test
makes all 5,994.

A kept tour is checked as it's read, for the order of its stops and that the earlier ones were won.
One that's damaged is passed over, and the medals and the best tour are kept apart from it.

## What's only tested

Everything that the page shows, plays and keeps is only tested.

- **The ceremonies.** All 5,994 can be won with the big button alone, and none by one smooth switch.
  Each has a fixed set of notes, chords, tempo and countries. In generated games, the bridges are
  just the smooth switches.
- **Playing.** Tests play the page through switches, pauses, going back and each ending of a tour.
  Generated games and tours also have to agree with a separate model of the rules.
- **Sound.** Tests listen in the browser's place for what's played and when, through pauses and Mute.
  Others measure saved files, and what Chromium's own audio puts out. None uses real speakers, or
  can say whether the band sounds good.
- **What's kept.** The medals, the tour and the best tour are tested with reloads, several tabs, and
  storage that's full or damaged. The medals and the tour also outlast a Chromium that's killed.
- **The screen.** Every stage of each occasion and of a tour is measured at the four sizes, with the
  fonts of the machine that runs the tests. With Chromium's colors forced, the game's parts make a
  contrast of 3 to 1 at two of those sizes. No real phone or Windows theme was tried.

## Working on it

    stet test --scripts  # takes about ten minutes, and needs Chromium and Python
    stet prove           # proves the claims
    stet release         # writes the site to site/dist

The code is all in site/src. A tune's place among a ceremony's tunes is called its lane, and the top
of runs.stet explains the names for shared notes.

| Part | Files |
|-|-|
| The rules | meter, tune, performance, embarrassment, ceremony, runs, tour |
| Making a ceremony | programme, which uses occasion, plan, harmony, composer and country |
| Sound | arrangement, timetable, speaker, audio, synthesizer, recording, wav |
| What's showing | game, pointer, touring, paper, address, calendar |
| What changes it | conductor, keys and tour_questions for the player, and metronome at each frame |
| What's kept | logbook, and career and best_tour, which honors adds to |
| Views | app, ribbons, route_map, controls, big_button, briefing, newspaper, engagements, and scene with its drawings |

Claims, spec functions and the model in model.tests restate the code on purpose, so keep them apart
from what they check.

A .tests file is named for the module or the rule that it tests, and you can run one alone, as in
`stet test site/src/going_back.tests`. The steps that they share are in site/src/kit, where
playing.tests says how to write a page test. The scripts in test/ drive the built page in Chromium.

| Rules | Tests |
|-|-|
| Ceremonies and addresses | programme, plan, ceremony, addresses |
| Switching | tune, performance, runs, switching, pointer, keys, midnight, model |
| Medals | newspaper, career, test/crashes.py |
| Pausing and going back | pausing, going_back |
| Tours | tour, logbook, stops, kept_tour, tabs, edition, tour_again, best_tour, calendar |
| Sound | arrangement, timetable, speaker, timing, comeback, recording, audio, test/speakers.py |
| The screen | ribbons, route_map, scene, big_button, engagements, layout, scrolling, notices, test/contrast.py |

The page uses Stet's look, icons, dialogs and notices. It leaves out widgets/shortcuts, since its
five keys are game controls and not commands for a palette, and extra/data_table, since the paper's
lists of switches and of stops are short sequences with nothing to sort or filter. It leaves out
widgets/toasts, since they float over the page, and a notice mustn't cover the game.
