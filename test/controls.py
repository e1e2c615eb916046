#!/usr/bin/env -S python3 -B
"""The two inputs that a page test can't give: a move to another window, and a screen reader's click."""
import unittest

from chromium import SiteTest


class Controls(SiteTest):
    def test_another_window_pauses_the_dive_and_lets_go_of_the_key(self):
        tab = self.open_tab()
        tab.click("Begin")
        tab.click("Dive")
        tab.wait(2)
        tab.key_down("space")
        tab.wait(0.4)
        self.assertEqual(tab.texts(".actions button"), ["Hold to sing"])
        self.assertEqual(tab.texts(".tally li")[0], "10 to sing")

        # Every headless window keeps the focus, so the other window is a frame's. Chromium blurs the
        # game's just the same, and the key comes up where the game can't hear it.
        tab.run("document.body.appendChild(document.createElement('iframe')).contentWindow.focus()")
        tab.key_up("space")
        depth = tab.texts(".gauges dd")[0]
        tab.wait(2)
        self.assertEqual(tab.run("document.visibilityState"), "visible")
        self.assertEqual(tab.texts(".actions button"), ["Resume", "Restart the dive"])
        self.assertEqual(tab.texts(".gauges dd")[0], depth)

        tab.run("document.querySelector('iframe').remove()")
        tab.click("Resume")
        tab.wait(2)
        self.assertNotEqual(tab.texts(".gauges dd")[0], depth)
        self.assertEqual(tab.texts(".tally li")[0], "10 to sing")

    def test_a_click_with_no_press_sings_one_note(self):
        tab = self.open_tab()
        tab.click("Begin")
        tab.click("Dive")
        tab.run("document.querySelector('.sing').click()")
        tab.wait(2)
        self.assertEqual(tab.texts(".tally li")[0], "11 to sing")


unittest.main()
