#!/usr/bin/env -S python3 -B
"""Measures how long the built page is busy when an ocean is chosen, and when a crossing is reached."""
import contextlib
import unittest

from chromium import SiteTest
from playing import sing_for


class Freezes(SiteTest):
    @contextlib.contextmanager
    def busy_for_under_a_second(self, tab):
        def busy():
            metrics = tab.call("Performance.getMetrics")["metrics"]
            return next(metric["value"] for metric in metrics if metric["name"] == "TaskDuration")

        before = busy()
        yield
        self.assertLess(busy() - before, 1)

    # Ocean 85 begins with the longest dives, which are the most work for the hints.
    def test_no_step_takes_a_second_with_hints_on(self):
        tab = self.open_tab("/?ocean=85")

        # This counts only the page's own time on a core, so other tests beside it don't matter.
        tab.call("Performance.enable", timeDomain="threadTicks")
        tab.click("Begin")
        with self.busy_for_under_a_second(tab):
            tab.click("Hints")
            tab.wait(0.2)

        tab.click("Dive")
        tab.wait(3.2)
        sing_for(tab, 5.2)
        tab.wait(5)
        with self.busy_for_under_a_second(tab):
            tab.click("Become Cahow")
            tab.wait(3)

        self.assertEqual(tab.texts(".actions button"), ["Dive"])
        tab.click("Start over")
        tab.click("Yes, start over")
        for button in ["New ocean", "Classic", "New ocean", "Begin"]:
            tab.wait(1)
            with self.busy_for_under_a_second(tab):
                tab.click(button)
                tab.wait(0.2)

        self.assertEqual(tab.texts(".actions button"), ["Dive"])


unittest.main()
