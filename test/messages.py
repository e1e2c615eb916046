#!/usr/bin/env -S python3 -B
"""The messages that follow "Copy a link". A page test can't refuse the clipboard."""
import itertools
import time
import unittest

from chromium import SiteTest
from playing import cross_classic

LONGEST_LINK = "/?song=145676453576&beats=211211221112&ocean=417"
SIZES = [(320, 568), (390, 664), (390, 800), (568, 320), (667, 375), (844, 390), (960, 540), (1280, 800)]


def overlap(one, other):
    across = one["left"] < other["right"] and other["left"] < one["right"]
    return across and one["top"] < other["bottom"] and other["top"] < one["bottom"]


def holds(outer, inner):
    across = outer["left"] <= inner["left"] and inner["right"] <= outer["right"]
    return across and outer["top"] <= inner["top"] and inner["bottom"] <= outer["bottom"]


def box_of(tab, selector):
    """This includes any text that spills out of the element."""
    return tab.run(f"""{{
      const range = new Range();
      range.selectNode(document.querySelector("{selector}"));
      range.getBoundingClientRect().toJSON()
    }}""")


def messages_box(tab):
    return tab.run("document.querySelector('.toasts').getBoundingClientRect().toJSON()")


class Messages(SiteTest):
    def allow_copying(self, is_allowed):
        setting = "granted" if is_allowed else "denied"
        self.browser.call("Browser.setPermission", permission={"name": "clipboard-write"}, setting=setting)

    # The browser answers, and the message slides in, in real time.
    def copy(self, tab):
        before = len(tab.texts(".toast"))
        tab.run("scrollTo(0, document.body.scrollHeight)")
        tab.click("Copy a link")
        deadline = time.monotonic() + 30
        while len(tab.texts(".toast")) == before:
            self.assertLess(time.monotonic(), deadline, "no message came")
            tab.wait(0)

        tab.run("document.getAnimations().forEach(it => it.finish())")

    def test_a_refused_copy_leaves_begin_clear_and_a_finger_can_dismiss_it(self):
        self.allow_copying(False)
        tab = self.open_tab(LONGEST_LINK)
        tab.resize(844, 390)
        self.copy(tab)
        tab.wait(20)
        self.assertIn(LONGEST_LINK, tab.texts(".toast")[0])
        self.assertFalse(overlap(messages_box(tab), tab.box("Begin")))
        tab.tap("Dismiss")
        tab.wait(1)
        self.assertEqual(tab.texts(".toast"), [])

    def test_a_tap_on_begin_works_while_the_page_says_that_it_copied(self):
        self.allow_copying(True)
        tab = self.open_tab(LONGEST_LINK)
        tab.resize(390, 664)
        self.copy(tab)
        tab.tap("Begin")
        tab.wait(1)
        self.assertEqual(tab.texts(".toast span"), ["Copied a link to this song and ocean."])
        self.assertEqual(tab.texts(".actions button"), ["Dive"])

    def check_every_size(self, tab, main_button):
        """The newest message can be read and closed, and none is over the main button."""
        for width, height in SIZES:
            tab.resize(width, height)
            window = {"left": 0, "top": 0, "right": width, "bottom": height}
            for scroll in [0, 9999]:
                with self.subTest(main_button, width=width, height=height, scroll=scroll):
                    tab.run(f"scrollTo(0, {scroll})")
                    messages = messages_box(tab)
                    self.assertFalse(overlap(messages, tab.box(main_button)), "it covers the main button")
                    for part in ["span", "button"]:
                        box = box_of(tab, f".toast:last-child {part}")
                        self.assertTrue(holds(window, box) and holds(messages, box), f"its {part} is cut off")

        tab.resize(500, 640)
        tab.run("scrollTo(0, 0)")

    # Warnings are never replaced, so someone who keeps trying gets a pile of them.
    def test_however_many_warnings_are_open_every_screen_can_be_played(self):
        self.allow_copying(False)
        for warnings in [1, 6]:
            tab = self.open_tab("/?song=145676453576&beats=211211221112")
            for _ in range(warnings):
                self.copy(tab)

            self.check_every_size(tab, "Begin")
            cross_classic(
                tab,
                singing=0,
                start_dive=lambda leg: self.check_the_screens_of_a_dive(tab) if leg == 1 else tab.click("Dive"),
                before_going_on=lambda button: self.check_every_size(tab, button),
            )
            self.check_every_size(tab, "Hear both together")
            self.assertEqual(len(tab.texts(".toast")), warnings)

    def check_the_screens_of_a_dive(self, tab):
        self.check_every_size(tab, "Dive")
        tab.click("Dive")
        self.check_every_size(tab, "Hold to sing")
        tab.click("Start over")
        tab.run("document.getAnimations().forEach(it => it.finish())")
        self.check_every_size(tab, "Yes, start over")
        tab.click("Keep going")
        tab.wait(1)
        self.check_every_size(tab, "Resume")
        tab.click("Restart the dive")

    def test_either_message_fits_with_the_longest_link_and_any_hand_closes_it(self):
        for is_allowed in [False, True]:
            self.allow_copying(is_allowed)
            tab = self.open_tab(LONGEST_LINK)
            for (width, height), close in zip(SIZES, itertools.cycle([tab.tap, tab.click, None])):
                self.copy(tab)
                self.check_every_size(tab, "Begin")
                tab.resize(width, height)
                if close:
                    close("Dismiss")
                else:
                    for key in ["tab", "tab", "tab", "enter"]:
                        tab.press(key)

                tab.wait(1)
                self.assertEqual(tab.texts(".toast"), [], (width, height))


unittest.main()
