"""Measures the sound that recorder.js has kept."""
import cmath
import math

from chromium import SiteTest

SAMPLE_RATE = 25600

# How far above low A each note is, by the name that the page gives it.
SEMITONES = {"low A": 0, "low C": 3, "low D": 5, "E": 7, "G": 10, "high A": 12, "high C": 15, "high D": 17}
BEAT = 0.38

# In decibels. The calm sea is between the first two, and a whale close by is above the last.
SILENT, CALM, SINGING = -90, -47, -22


class Clip:
    """A stretch of the recording. Taking one ends the recording, so play everything first."""

    def __init__(self, tab, start, seconds):
        self.left, self.right = (
            tab.run(f"recorder.samples({channel}, {start}, {start + seconds})") for channel in (0, 1)
        )

    def peak(self):
        return max(map(abs, self.left + self.right))

    def loudness(self):
        return level(self.left + self.right)

    def rightness(self):
        """How many decibels louder it is in the right ear than in the left."""
        return level(self.right) - level(self.left)

    def pitch(self):
        """The strongest frequency from 55 to 3,520 Hz, to a tenth of a semitone."""
        faded = self.faded()
        strongest = lambda steps: max(steps, key=lambda step: strength(faded, hertz(step / 10)))
        rough = strongest(range(-240, 481, 2))
        return hertz(strongest(range(rough - 1, rough + 2)) / 10)

    def faded(self):
        """Both ears together, fading in and out so that the clip's edges add no frequencies."""
        size = len(self.left)
        return [
            (left + right) * math.sin(math.pi * i / size) ** 2
            for i, (left, right) in enumerate(zip(self.left, self.right))
        ]


def hertz(semitones_above_low_a):
    return 220 * 2 ** (semitones_above_low_a / 12)


def level(samples):
    """In decibels below the loudest that a speaker can play."""
    return 10 * math.log10(sum(sample * sample for sample in samples) / len(samples) + 1e-20)


def strength(samples, frequency):
    turn, total = cmath.exp(2j * math.pi * frequency / SAMPLE_RATE), 0
    for sample in samples:
        total = total * turn + sample

    return abs(total)


def now(tab):
    return tab.run("recorder.now()")


def first_beat(tab, start):
    """The steady part of a note, after the whale has slid up to it."""
    return Clip(tab, start + 0.17, 0.15)


class SoundTest(SiteTest):
    def open_song(self, digits, longest_seconds=150):
        tab = self.open_tab(f"/?song={digits}", ["recorder.js"])
        tab.run(f"recorder.longestSeconds = {longest_seconds}")
        return tab

    def assert_note(self, clip, name):
        semitones_off = 12 * math.log2(clip.pitch() / hertz(SEMITONES[name]))
        self.assertLess(abs(semitones_off), 0.25, f"{clip.pitch():.0f} Hz isn't {name}")
