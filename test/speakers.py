#!/usr/bin/env python3
"""Listens to what the built page gives the speakers, through Chromium's own Web Audio.

The page tests put a listener in place of audio.stet, so this is what tests that file.
"""
import array, base64, cmath, json, math, os, pathlib, sys, tempfile

sys.dont_write_bytecode = True
from chromium import Browser, serve

SITE = serve(os.environ["SITE"])
SAMPLES_PER_SECOND = 22050
SECONDS_PER_TICK = 15 / 84
DELAY = 0.2

# Each game is a list of moves, with their ticks. The first ceremony's first bridge ends at tick 64,
# whose sounds are booked at 62.3 and leave the browser at 62.9.
GAMES = {
    "early": [(58, " ")],
    "booked": [(62.5, " ")],
    "late": [(63.7, " ")],
    "paused": [(58, "Escape")],
    "unmuted": [(50, "Mute"), (59, "Mute"), (61, " ")],
    "rough": [(0, " ")],
    "rough and unmuted": [(0, " "), (2, "Mute"), (6.5, "Mute")],
    "in time": [(48.5, "Ribbon of Fjordinary")],
    "too late": [(50.7, "Ribbon of Fjordinary")],
}


class Recording:
    def __init__(self, origin, data):
        self.origin = origin
        self.samples = array.array("f", data)

    def between(self, first, last):
        """Returns the samples that reach the ear while the ribbons go from one tick to another."""
        start, end = (self.origin + tick * SECONDS_PER_TICK - DELAY for tick in (first, last))
        return self.samples[round(start * SAMPLES_PER_SECOND) : round(end * SAMPLES_PER_SECOND)]


def record():
    recorder = pathlib.Path(__file__).with_suffix(".js").read_text()
    recordings = []
    with tempfile.TemporaryDirectory(ignore_cleanup_errors=True) as profile, Browser(profile) as page:
        page.call("Page.addScriptToEvaluateOnNewDocument", source=recorder)
        for moves in GAMES.values():
            page.visit(SITE + "?occasion=courtesy&no=1")
            origin, samples = page.run(f"record({json.dumps(moves)})")
            recordings.append(Recording(origin, base64.b64decode(samples)))
    return recordings


def loudness(samples):
    return math.sqrt(sum(sample * sample for sample in samples) / len(samples))


def difference(ours, theirs, first, last):
    """Measures how two recordings differ, as a share of how loud the second is."""
    pairs = zip(ours.between(first, last), theirs.between(first, last))
    return loudness([a - b for a, b in pairs]) / loudness(theirs.between(first, last))


def strength(recording, height, first, last):
    """Measures a pitch, given its semitones above the E flat over middle C."""
    turn = -1j * math.tau * 440 * 2 ** ((height - 6) / 12) / SAMPLES_PER_SECOND
    samples = recording.between(first, last)
    return abs(sum(sample * cmath.exp(turn * i) for i, sample in enumerate(samples))) / len(samples)


def expect(title, figure, low, high):
    print(f"{title}: {figure:.3f}")
    assert low <= figure <= high, f"that should be from {low} to {high}"


early, booked, late, paused, unmuted, rough, rough_and_unmuted, in_time, too_late = record()

# The count-in's second drumbeat has only the echo of the first before it.
before, after = loudness(early.between(-12.1, -12)), loudness(early.between(-12, -11.9))
expect("a drumbeat reaches the ear as the ribbons get to it", before / after, 0, 0.1)

expect("a note that's called off is never heard", difference(booked, early, 56, 72), 0, 0.001)

heard = loudness(late.between(65.5, 68)) / loudness(early.between(65.5, 68))
expect("a late note is played", heard, 0.8, 1.2)

# What's left is the echo, which is that of a different start to the note.
expect("a late note ends on time", difference(late, early, 68.5, 69), 0, 0.3)

echo = loudness(paused.between(60, 68)) / loudness(early.between(60, 68))
expect("a pause leaves only the echo", echo, 0, 0.15)

# The cornets' B flat lasts from tick 56 to 64, and unmuting at 59 reaches the ear just after 60.
echo = loudness(unmuted.between(55, 60)) / loudness(early.between(55, 60))
expect("so does Mute", echo, 0, 0.15)

held = strength(unmuted, 7, 60.5, 63.5) / strength(early, 7, 60.5, 63.5)
expect("a note that's under way comes back in at its own pitch", held, 0.7, 1.4)
expect("and it ends on time", difference(unmuted, early, 64.5, 65), 0, 0.3)

# The highest trombone slides from 13 to 8.5 between ticks 4 and 11, so it passes 10 at 8.7.
slid = strength(rough_and_unmuted, 10, 8.4, 9) / strength(rough, 10, 8.4, 9)
expect("a trombone comes back in where its slide has got to", slid, 0.5, 2)

# Fjordinary has a B flat from tick 51 to 52, and then an A flat. A switch at 50.7 can't reach the
# ear until 51.8. The horns have a B flat at 52 too, but a quiet one.
stray = strength(too_late, 7, 51.8, 52.8) / strength(in_time, 7, 51, 52)
expect("a note that's too late to speak is left out", stray, 0, 0.5)

following = strength(too_late, 5, 52, 52.5) / strength(in_time, 5, 52, 52.5)
expect("and the next is on time", following, 0.7, 1.4)
