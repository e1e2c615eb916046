#!/usr/bin/env -S python3 -B
"""The inputs that a page test can't give: another window, a screen reader's click and a wide finger."""
import unittest

from chromium import SiteTest


class Controls(SiteTest):
    def test_another_window_pauses_the_dive_and_lets_go_of_the_key(self):
        tab = self.open_tab()
        tab.click("Begin")
        tab.click("Dive")
        tab.wait(2)
        tab.key_down("space")
        tab.wait(0.4)
        self.assertEqual(tab.texts(".actions button"), ["Hold to sing"])
        self.assertEqual(tab.texts(".tally li")[0], "10 to sing")

        # Every headless window keeps the focus, so the other window is a frame's. Chromium blurs the
        # game's just the same, and the key comes up where the game can't hear it.
        tab.run("document.body.appendChild(document.createElement('iframe')).contentWindow.focus()")
        tab.key_up("space")
        depth = tab.texts(".gauges dd")[0]
        tab.wait(2)
        self.assertEqual(tab.run("document.visibilityState"), "visible")
        self.assertEqual(tab.texts(".actions button"), ["Resume", "Restart the dive"])
        self.assertEqual(tab.texts(".gauges dd")[0], depth)

        tab.run("document.querySelector('iframe').remove()")
        tab.click("Resume")
        tab.wait(2)
        self.assertNotEqual(tab.texts(".gauges dd")[0], depth)
        self.assertEqual(tab.texts(".tally li")[0], "10 to sing")

    def test_a_click_with_no_press_sings_one_note(self):
        tab = self.open_tab()
        tab.click("Begin")
        tab.click("Dive")
        tab.run("document.querySelector('.sing').click()")
        tab.wait(2)
        self.assertEqual(tab.texts(".tally li")[0], "11 to sing")

    # Chromium moves a tap to a control that it narrowly misses, and does so as the finger is lifted.
    def test_a_wide_finger_beside_the_song_changes_it_only_after_the_half_second(self):
        for control, edge, miss in [("Pitch of note 12", "top", -3), ("Long note 1", "bottom", 3), ("Breach", "top", -3)]:
            with self.subTest(control):
                tab = self.open_tab("/?song=201231201320")
                x, y = tab.middle(control)[0], tab.box(control)[edge] + miss
                tab.click("Begin")
                tab.wait(1)
                tab.click("Start over")
                tab.wait(0.45)
                tab.finger_down(x, y, radius=15)
                tab.wait(0.15)
                tab.finger_up()
                tab.wait(1)
                self.assertEqual(tab.run("location.search"), "?song=201231201320")

                tab.finger_down(x, y, radius=15)
                tab.finger_up()
                tab.wait(1)
                self.assertNotEqual(tab.run("location.search"), "?song=201231201320")


unittest.main()
