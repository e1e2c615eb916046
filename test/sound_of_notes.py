#!/usr/bin/env -S python3 -B
"""Records the notes that the built page synthesizes, and measures them."""
import unittest

from ears import BEAT, CALM, SEMITONES, SILENT, SINGING, Clip, SoundTest, first_beat, sing_for


class Notes(SoundTest):
    def test_each_note_has_the_pitch_that_the_score_names(self):
        tab = self.open_song("012345670123")
        names = tab.run("[...document.querySelectorAll('.composer input')].map(it => it.ariaValueText)")
        self.assertEqual(names[:8], list(SEMITONES))
        tab.click("Listen")
        tab.wait(10)
        for place, name in enumerate(names):
            clip = first_beat(tab, (place + place // 4) * BEAT)
            self.assert_note(clip, name)
            self.assertGreater(clip.loudness(), SINGING)

        # The last note is held for a second beat, and then dies away to leave the sea.
        self.assertGreater(first_beat(tab, 14 * BEAT).loudness(), SINGING)
        self.assertTrue(SILENT < Clip(tab, 9, 0.5).loudness() < CALM)

    def test_a_note_that_arrives_comes_back_from_the_right_and_a_buried_one_thuds(self):
        tab = self.open_song("570000000000")
        tab.click("Begin")
        tab.click("Dive")
        sing_for(tab, 0)
        tab.wait(5)
        sing_for(tab, 0)
        tab.wait(6)
        self.assertEqual(tab.texts(".tally li")[2:], ["1 heard", "1 lost"])

        # The first note lasts one beat, meets the seabed after 1.2 s, and is never heard.
        self.assert_note(first_beat(tab, 0), "high A")
        self.assertLess(first_beat(tab, BEAT).loudness(), SINGING)
        self.assertLess(first_beat(tab, 1.1).pitch(), 130)
        self.assertGreater(first_beat(tab, 1.1).loudness(), CALM + 15)
        self.assertLess(Clip(tab, 3, 1.9).loudness(), CALM)

        # The second is heard 2.2 s after it's sung.
        sung, heard = first_beat(tab, 5), first_beat(tab, 7.2)
        self.assert_note(sung, "high D")
        self.assert_note(heard, "high D")
        self.assertLess(sung.rightness(), -3)
        self.assertGreater(heard.rightness(), 3)
        self.assertTrue(CALM + 15 < heard.loudness() < sung.loudness() - 3)

    def test_the_sound_button_silences_everything_and_brings_it_back(self):
        tab = self.open_song("444444444444")
        tab.click("Listen")
        tab.wait(1)
        tab.click("Sound")
        tab.wait(2)
        tab.click("Sound")
        tab.wait(1)
        self.assertGreater(Clip(tab, 0.4, 0.5).loudness(), SINGING)
        self.assertLess(Clip(tab, 1.5, 1.4).loudness(), SILENT)
        self.assertGreater(Clip(tab, 3.4, 0.5).loudness(), SINGING)


unittest.main()
