"""Plays dives and journeys on the built page."""

# On each crossing of Classic, two notes of any pitch that are sung from this second are both heard.
GOOD_MOMENTS = [3.4, 7, 3.4, 3.8, 4.4]


def sing_for(tab, seconds):
    tab.key_down("space")
    tab.wait(seconds)
    tab.key_up("space")


def cross_classic(tab, singing, start_dive, before_going_on):
    """Plays from Begin to the finale, and sings for `singing` seconds on each crossing.

    `start_dive(leg)` has to leave that crossing's dive just begun. When the dive is over,
    `before_going_on(button)` is given the label of the button that's about to be clicked.
    """
    tab.click("Begin")
    for leg, good_moment in enumerate(GOOD_MOMENTS):
        start_dive(leg)
        tab.wait(good_moment)
        sing_for(tab, singing)
        while "Dive again" not in tab.texts(".actions button"):
            tab.wait(1)

        onward = tab.texts(".actions button")[0]
        before_going_on(onward)
        tab.click(onward)
        tab.wait(3)
