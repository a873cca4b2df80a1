# Sorry, Wrong Anthem

The delegation is on the steps, and the brass band has started another country's anthem. Slip it
from tune to tune wherever their notes agree, and reach the right one before the final chord. Then
read what the evening paper made of it while you hear your medley, which you can save as a WAV file.

The page composes its own anthems and synthesizes its own sound. It's written in Stet, whose pages
are experimental, and has only been tried in Chromium.

    stet run --watch    # serves the page, and prints its address
    stet test           # some of the tests need Chromium
    stet prove
    stet release        # writes the site to site/dist

## How to play

- **Space**, or the big button, switches to the ribbon that the pointer is on. Press while a gold
  bridge crosses the line, and nobody will notice.
- The pointer swings by itself to the next bridge, even one that leads nowhere, so look at the map.
  **↑** and **↓** take it over until the next switch. Tapping a ribbon switches straight to it.
- **Escape** pauses.

There are six occasions, with 999 ceremonies each. Once you've begun one, the page's address names
it, so you can send it to a friend. Your best medals are kept in the browser.

## The rules

When you press, the band finishes its note and goes on from the same place in the other tune. It
then needs a beat before it can switch again. There's no switching once the final chord has begun.

Embarrassment depends on how many notes in a row matched, going back from the one that was sounding.
A note matches if the band played it, and the other tune has the same pitch and length at that moment.

| Notes matched | 0 | 1 | 2 | 3 or more |
|-|-|-|-|-|
| Embarrassment | 70 | 40 | 15 | 0 |

Ending in the right anthem wins three medals with no embarrassment, two with less than 40, and one
with less than 100.

## What's proved

- **Switching never adds or drops a beat.** After any switches, the medley is exactly as long as
  each tune, with no gap or overlap. Notes that have begun stay as they were, and the rest are the
  new tune's, at their own times (tune.stet, performance.stet).
- **Embarrassment follows the match.** A switch records exactly the unbroken run of matching notes
  before it. A run costs nothing just when it has three notes or more, and up to there each extra
  note makes it cost less (those files, and embarrassment.stet).
- **Every ceremony has a smooth route.** A ceremony can't be made without a route, and following
  that by the player's own rules ends in the right anthem with no embarrassment (ceremony.stet).
  That the composer always supplies such a route isn't proved. It's checked each time that a
  ceremony is made, and a test makes all 5,994.

## What's only tested

- Every one of those ceremonies can be won with the button alone, and none by one smooth switch.
- The figures in the table and their total, when a press is refused, the pointer, the bridges, the
  map, the paper, the saved medals and the address.
- The band is given the medley's notes once each, and the playback has the same ones. The saved
  file of one medley is measured for pitch and clipping. No test can say whether it sounds good.

## The code

It's all in site/src.

| Part | Files |
|-|-|
| The rules | tune, performance, embarrassment, ceremony, agreement |
| Making a ceremony | programme, which uses occasion, plan, harmony, composer and country |
| Sound | arrangement, timetable, speaker, audio, synthesizer, recording, wav |
| State | game, career |
| Views | app, ribbons, route_map, controls, briefing, newspaper, engagements, and scene with its drawings |

The page uses Stet's look, icons and dialog. It leaves out widgets/shortcuts, since its four keys
are game controls and not commands for a palette, and extra/data_table, since the paper's list of
switches is a short sequence with nothing to sort or filter.
