#!/usr/bin/env -S python3 -B
"""Records a song on the built page while its clock misbehaves."""
import unittest

from ears import BEAT, SEMITONES, SINGING, SoundTest, first_beat


class Stalls(SoundTest):
    # The fourth note is due 0.14 s after the clock is upset, and a stall holds it up until it's over.
    def test_a_song_keeps_every_note_and_its_beat_whatever_the_clock_does(self):
        for upset, fourth_at in [
            ("stall(100)", 3 * BEAT), ("stall(1000)", 2), ("stall(5000)", 6),
            ("shiftDate(3_600_000)", 3 * BEAT), ("shiftDate(-3_600_000)", 3 * BEAT),
        ]:
            with self.subTest(upset):
                tab = self.open_song("012345670123", longest_seconds=12)
                tab.click("Listen")
                tab.wait(1)
                tab.run(f"testClock.{upset}")
                tab.wait(5)
                for place in range(3, 12):
                    clip = first_beat(tab, fourth_at + (place + place // 4 - 3) * BEAT)
                    self.assert_note(clip, list(SEMITONES)[place % 8])
                    self.assertGreater(clip.loudness(), SINGING)


unittest.main()
