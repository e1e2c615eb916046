#!/usr/bin/env -S python3 -B
"""Records a whole journey on the built page, and measures its rackets and its finale."""
import unittest

from ears import BEAT, CALM, SINGING, Clip, SoundTest, first_beat, now, sing_for


class Journey(SoundTest):
    # Getting to the end is slow, so one journey serves for the rackets and the finale.
    def test_a_journey_has_its_rackets_and_ends_with_both_songs(self):
        tab = self.open_song("724444444444")
        tab.click("Begin")
        rackets = []
        for good_moment, loudest_at in [(3.4, None), (7, None), (3.4, 9.5), (3.8, 14.5), (4.4, 10.5)]:
            tab.click("Dive")
            if loudest_at:
                rackets.append(now(tab) + loudest_at)
                tab.wait(loudest_at + 0.5)
                tab.click("Pause")
                tab.wait(2)
                tab.click("Restart the dive")

            tab.wait(good_moment)
            sing_for(tab, 0.5)
            while "Dive again" not in tab.texts(".actions button"):
                tab.wait(1)

            last_handover = now(tab)
            tab.click(tab.texts(".actions button")[0])
            tab.wait(3)

        self.assertEqual(tab.texts("h2"), ["2 of 12 notes crossed the ocean"])
        tab.wait(12)
        together = now(tab)
        tab.click("Hear both together")
        tab.wait(2)

        # A ship rumbles, rain hisses, and ice is in between.
        for peak, (low, high) in zip(rackets, [(55, 250), (1500, 3600), (400, 1400)], strict=True):
            self.check_racket(tab, peak, low, high)

        self.check_finale(tab, last_handover)
        self.assertTrue(0.2 < Clip(tab, together, 2).peak() < 1, "both songs at once mustn't clip")

    def check_racket(self, tab, peak, low, high):
        far, near, overhead, paused = (Clip(tab, peak + offset, 0.3) for offset in [-6, -1.5, 0, 2])
        self.assertTrue(far.loudness() < CALM < near.loudness() < overhead.loudness())
        self.assertGreater(overhead.loudness(), CALM + 10)
        self.assertTrue(low < overhead.pitch() < high, overhead.pitch())
        self.assertLess(paused.loudness(), CALM)

    # The original takes 15 beats, and what crossed follows after 0.9 s.
    def check_finale(self, tab, original):
        crossed = original + 15 * BEAT + 0.9
        for beat, name in enumerate(["high D", "low D", "G"]):
            clip = first_beat(tab, original + beat * BEAT)
            self.assert_note(clip, name)
            self.assertLess(clip.rightness(), 0)

        for beat, name in enumerate(["high D", "low D"]):
            clip = first_beat(tab, crossed + beat * BEAT)
            self.assert_note(clip, name)
            self.assertGreater(clip.rightness(), 0)
            self.assertGreater(clip.loudness(), SINGING)

        self.assertLess(Clip(tab, crossed + 3.5, 2).loudness(), CALM)


unittest.main()
