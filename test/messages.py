#!/usr/bin/env -S python3 -B
"""The messages that follow "Copy a link". A page test can't refuse the clipboard."""
import time
import unittest

from chromium import SiteTest

LONGEST_LINK = "/?song=145676453576&beats=211211221112&ocean=417"


def overlap(one, other):
    across = one["left"] < other["right"] and other["left"] < one["right"]
    return across and one["top"] < other["bottom"] and other["top"] < one["bottom"]


def messages_box(tab):
    return tab.run("document.querySelector('.toasts').getBoundingClientRect().toJSON()")


class Messages(SiteTest):
    def allow_copying(self, is_allowed):
        setting = "granted" if is_allowed else "denied"
        self.browser.call("Browser.setPermission", permission={"name": "clipboard-write"}, setting=setting)

    # The browser answers, and the message slides in, in real time.
    def copy(self, tab):
        before = len(tab.texts(".toast"))
        tab.run("scrollTo(0, document.body.scrollHeight)")
        tab.click("Copy a link")
        deadline = time.monotonic() + 30
        while len(tab.texts(".toast")) == before:
            self.assertLess(time.monotonic(), deadline, "no message came")
            tab.wait(0)

        tab.run("document.getAnimations().forEach(it => it.finish())")

    def test_a_refused_copy_leaves_begin_clear_and_a_finger_can_dismiss_it(self):
        self.allow_copying(False)
        tab = self.open_tab(LONGEST_LINK)
        tab.resize(844, 390)
        self.copy(tab)
        tab.wait(20)
        self.assertIn(LONGEST_LINK, tab.texts(".toast")[0])
        self.assertFalse(overlap(messages_box(tab), tab.box("Begin")))
        tab.tap("Dismiss")
        tab.wait(1)
        self.assertEqual(tab.texts(".toast"), [])

    def test_a_tap_on_begin_works_while_the_page_says_that_it_copied(self):
        self.allow_copying(True)
        tab = self.open_tab(LONGEST_LINK)
        tab.resize(390, 664)
        self.copy(tab)
        tab.tap("Begin")
        tab.wait(1)
        self.assertEqual(tab.texts(".toast span"), ["Copied a link to this song and ocean."])
        self.assertEqual(tab.texts(".actions button"), ["Dive"])


unittest.main()
