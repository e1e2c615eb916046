#!/usr/bin/env -S python3 -B
"""Records the notes that the built page synthesizes, and measures them."""
import unittest

from ears import BEAT, CALM, SEMITONES, SILENT, SINGING, Clip, SoundTest, first_beat, hertz, strength
from playing import sing_for


class Notes(SoundTest):
    def test_each_note_has_the_pitch_that_the_score_names(self):
        tab = self.open_song("012345670123")
        names = tab.run("[...document.querySelectorAll('.composer input')].map(it => it.ariaValueText)")
        self.assertEqual(names[:8], list(SEMITONES))
        tab.click("Listen")
        tab.wait(10)
        for place, name in enumerate(names):
            clip = first_beat(tab, (place + place // 4) * BEAT)
            self.assert_note(clip, name)
            self.assertGreater(clip.loudness(), SINGING)

        # The last note is held for a second beat, and then dies away to leave the sea.
        self.assertGreater(first_beat(tab, 14 * BEAT).loudness(), SINGING)
        self.assertTrue(SILENT < Clip(tab, 9, 0.5).loudness() < CALM)

    def test_a_note_that_is_made_long_sounds_as_long_as_note_4(self):
        tab = self.open_song("444444444444")
        tab.click("Long note 1")
        tab.wait(5)
        tab.run("document.querySelectorAll('.composer input')[3].focus()")
        tab.key_down("up")
        tab.key_up("up")
        tab.wait(5)
        tab.click("Long note 1")
        tab.wait(5)

        # That was note 1 made long, then note 4, and then note 1 made short again.
        for start, beats in [(0, 2), (5, 2), (10, 1)]:
            self.assertGreater(first_beat(tab, start + (beats - 1) * BEAT).loudness(), SINGING)
            self.assertLess(first_beat(tab, start + beats * BEAT).loudness(), SINGING)

    def test_a_long_note_rings_on_beneath_a_tap_in_its_second_beat(self):
        tab = self.open_song("070000000000&beats=211211121112")

        # The game's clock starts with the page's first frame.
        tab.wait(1)
        tab.click("Begin")
        tab.click("Dive")
        for _ in range(2):
            sing_for(tab, 0)
            tab.wait(0.4)

        tab.wait(1)
        both = first_beat(tab, 0.4)
        low, high = (strength(both.faded(), hertz(SEMITONES[name])) for name in ["low A", "high D"])
        self.assertTrue(0.5 < low / high < 2, (low, high))
        self.assertLess(Clip(tab, 0, 1.5).peak(), 1)

    def test_a_note_that_arrives_comes_back_from_the_right_and_a_buried_one_thuds(self):
        tab = self.open_song("570000000000")
        tab.click("Begin")
        tab.click("Dive")
        sing_for(tab, 0)
        tab.wait(5)
        sing_for(tab, 0)
        tab.wait(6)
        self.assertEqual(tab.texts(".tally li")[2:], ["1 heard", "1 lost"])

        # The first note lasts one beat, meets the seabed after 1.2 s, and is never heard.
        self.assert_note(first_beat(tab, 0), "high A")
        self.assertLess(first_beat(tab, BEAT).loudness(), SINGING)
        self.assertLess(first_beat(tab, 1.1).pitch(), 130)
        self.assertGreater(first_beat(tab, 1.1).loudness(), CALM + 15)
        self.assertLess(Clip(tab, 3, 1.9).loudness(), CALM)

        # The second is heard 2.2 s after it's sung.
        sung, heard = first_beat(tab, 5), first_beat(tab, 7.2)
        self.assert_note(sung, "high D")
        self.assert_note(heard, "high D")
        self.assertLess(sung.rightness(), -3)
        self.assertGreater(heard.rightness(), 3)
        self.assertTrue(CALM + 15 < heard.loudness() < sung.loudness() - 3)

    def test_the_sound_button_silences_everything_and_brings_it_back(self):
        tab = self.open_song("444444444444")
        tab.click("Listen")
        tab.wait(1)
        tab.click("Sound")
        tab.wait(2)
        tab.click("Sound")
        tab.wait(1)
        self.assertGreater(Clip(tab, 0.4, 0.5).loudness(), SINGING)
        self.assertLess(Clip(tab, 1.5, 1.4).loudness(), SILENT)
        self.assertGreater(Clip(tab, 3.4, 0.5).loudness(), SINGING)


unittest.main()
