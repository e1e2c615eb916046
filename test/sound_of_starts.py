#!/usr/bin/env -S python3 -B
"""Records the moments when the built page's sound starts, or starts again."""
import unittest

from ears import CALM, SILENT, SINGING, Clip, SoundTest, first_beat, now
from playing import sing_for


def raise_a_note(tab):
    tab.run("document.querySelector('.composer input').focus()")
    tab.key_down("up")
    tab.key_up("up")


def sing_in_a_dive(tab):
    tab.click("Begin")
    tab.click("Dive")
    sing_for(tab, 0)


# Each way in which a page can come to play its first note.
FIRST_NOTES = {
    "Listen": lambda tab: tab.click("Listen"),
    "a preset": lambda tab: tab.click("Breach"),
    "the composer": raise_a_note,
    "a dive": sing_in_a_dive,
}


# The first note ends in a thud, and the others are heard by the listener.
def sing_a_whole_dive(tab):
    sing_in_a_dive(tab)
    tab.wait(4)
    sing_for(tab, 5)
    tab.wait(4)
    tab.click("Start over")


class Starts(SoundTest):
    def test_the_first_note_is_heard(self):
        for name, play_first_note in FIRST_NOTES.items():
            with self.subTest(name):
                tab = self.open_song("444444444444", longest_seconds=2)
                play_first_note(tab)
                tab.wait(1)
                self.assertGreater(first_beat(tab, 0).loudness(), SINGING)

    # The first tab is muted by its button, and the others by what that one has saved.
    def test_nothing_is_heard_if_the_sound_is_off(self):
        for number, name in enumerate(["Listen", *FIRST_NOTES]):
            with self.subTest(name):
                tab = self.open_song("444444444444", longest_seconds=2)
                if number == 0:
                    tab.click("Sound")

                FIRST_NOTES[name](tab)
                tab.wait(1)
                self.assertLess(Clip(tab, 0, 1).loudness(), SILENT)

    def test_notes_that_were_dragged_before_sound_was_allowed_are_not_saved_up(self):
        tab = self.open_song("044444444444", longest_seconds=2)
        box = tab.box("Pitch of note 1")
        for step in range(8):
            touch = tab.finger_move if step else tab.finger_down
            touch(box["left"] + box["width"] / 2, box["bottom"] - 4 - step * (box["height"] - 8) / 7)
            tab.wait(0.1)

        tab.finger_up()
        tab.wait(1)
        self.assertEqual(tab.run("document.querySelector('.composer input').ariaValueText"), "high D")
        tab.click("Begin")
        tab.wait(1)
        self.assert_only_the_sea(Clip(tab, 0, 1))

    def test_nothing_that_was_played_during_a_phone_call_is_heard_after_it(self):
        for name, play in {**FIRST_NOTES, "a dive": sing_a_whole_dive}.items():
            with self.subTest(name):
                tab = self.open_song("444444444444", longest_seconds=4)
                tab.click("Begin")
                tab.click("Start over")
                tab.wait(1)
                tab.run("recorder.startCall()")
                play(tab)
                tab.wait(7)
                tab.run("recorder.endCall()")

                after_call = now(tab)
                tab.click("Begin")
                tab.wait(1)
                tab.click("Dive")
                sing_for(tab, 0)
                tab.wait(1)
                self.assert_only_the_sea(Clip(tab, after_call, 1))
                self.assertGreater(first_beat(tab, after_call + 1).loudness(), SINGING)

    def assert_only_the_sea(self, clip):
        self.assertLess(clip.loudness(), CALM)
        self.assertGreater(clip.loudness(), SILENT)


unittest.main()
