#!/usr/bin/env -S python3 -B
"""Records the built page while the song is changed quickly on the first screen."""
import unittest

from ears import BEAT, SINGING, Clip, SoundTest, first_beat, now

HOMEWARD = "134565434210"


def focus(tab, label):
    tab.run(f"document.querySelector('[aria-label=\"{label}\"]').focus()")


def drag_note_12_up(tab):
    box = tab.box("Pitch of note 12")
    for step in range(8):
        tab.wait(0.07 if step else 0)
        x, y = box["x"] + box["width"] / 2, box["bottom"] - 4 - step * (box["height"] - 8) / 7
        kind = "mouseMoved" if step else "mousePressed"
        tab.call("Input.dispatchMouseEvent", type=kind, x=x, y=y, button="left", buttons=1, clickCount=1)

    tab.call("Input.dispatchMouseEvent", type="mouseReleased", x=x, y=y, button="left", clickCount=1)


def run_up_and_down(tab):
    focus(tab, "Pitch of note 12")
    for key in (["up"] * 7 + ["down"] * 7) * 2:
        tab.wait(0.05)
        tab.press(key)


def switch_note_1_ten_times(tab):
    for _ in range(10):
        tab.wait(0.1)
        tab.click("Long note 1")


class Changes(SoundTest):
    def test_quick_changes_never_clip_and_the_last_sounds_in_full(self):
        for change, name, beats in [
            (drag_note_12_up, "high D", 2), (run_up_and_down, "low A", 2), (switch_note_1_ten_times, "low C", 1),
        ]:
            for is_listening in [False, True]:
                with self.subTest(change.__name__, is_listening=is_listening):
                    tab = self.open_song(HOMEWARD, longest_seconds=6)
                    if is_listening:
                        tab.click("Listen")
                        tab.wait(1.3)

                    change(tab)
                    last = now(tab)
                    tab.wait(2)
                    self.assertLess(Clip(tab, 0, last + 2).peak(), 1)
                    last_beat = first_beat(tab, last + (beats - 1) * BEAT)
                    self.assert_note(last_beat, name)
                    self.assertGreater(last_beat.loudness(), SINGING)


unittest.main()
