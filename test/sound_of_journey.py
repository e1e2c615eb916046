#!/usr/bin/env -S python3 -B
"""Records a whole journey on the built page, and measures its rackets and its finale."""
import unittest

from ears import BEAT, CALM, SINGING, Clip, SoundTest, first_beat, now
from playing import cross_classic

# The second of each dive at which a racket is loudest. The first two crossings are quiet.
LOUDEST_AT = [None, None, 9.5, 14.5, 10.5]


class Journey(SoundTest):
    # Getting to the end is slow, so one journey serves for the rackets and the finale.
    def test_a_journey_has_its_rackets_and_ends_with_both_songs(self):
        tab = self.open_song("724444444444")
        rackets, handovers = [], []

        def start_dive(leg):
            tab.click("Dive")
            if loudest_at := LOUDEST_AT[leg]:
                rackets.append(now(tab) + loudest_at)
                tab.wait(loudest_at + 0.5)
                tab.click("Pause")
                tab.wait(2)
                tab.click("Restart the dive")

        cross_classic(tab, 0.5, start_dive, before_going_on=lambda _: handovers.append(now(tab)))
        self.assertEqual(tab.texts("h2"), ["2 of 12 notes crossed the ocean"])
        tab.wait(12)
        together = now(tab)
        tab.click("Hear both together")
        tab.wait(2)

        # A ship rumbles, rain hisses, and ice is in between.
        for peak, (low, high) in zip(rackets, [(55, 250), (1500, 3600), (400, 1400)], strict=True):
            self.check_racket(tab, peak, low, high)

        self.check_finale(tab, handovers[-1])
        self.assertTrue(0.2 < Clip(tab, together, 2).peak() < 1, "both songs at once mustn't clip")

    def check_racket(self, tab, peak, low, high):
        far, near, overhead, paused = (Clip(tab, peak + offset, 0.3) for offset in [-6, -1.5, 0, 2])
        self.assertTrue(far.loudness() < CALM < near.loudness() < overhead.loudness())
        self.assertGreater(overhead.loudness(), CALM + 10)
        self.assertTrue(low < overhead.pitch() < high, overhead.pitch())
        self.assertLess(paused.loudness(), CALM)

    # The original takes 15 beats, and what crossed follows after 0.9 s.
    def check_finale(self, tab, original):
        crossed = original + 15 * BEAT + 0.9
        for beat, name in enumerate(["high D", "low D", "G"]):
            clip = first_beat(tab, original + beat * BEAT)
            self.assert_note(clip, name)
            self.assertLess(clip.rightness(), 0)

        for beat, name in enumerate(["high D", "low D"]):
            clip = first_beat(tab, crossed + beat * BEAT)
            self.assert_note(clip, name)
            self.assertGreater(clip.rightness(), 0)
            self.assertGreater(clip.loudness(), SINGING)

        self.assertLess(Clip(tab, crossed + 3.5, 2).loudness(), CALM)


unittest.main()
