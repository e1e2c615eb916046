#!/usr/bin/env -S python3 -B
"""Records the built page while the song is changed quickly on the first screen."""
import itertools
import json
import math
import random
import unittest

from ears import BEAT, SEMITONES, SINGING, Clip, SoundTest, first_beat, hertz, now, strength

HOMEWARD = "134565434210"


def focus(tab, label):
    tab.run(f"document.querySelector('[aria-label=\"{label}\"]').focus()")


def drag_note_12_up(tab):
    box = tab.box("Pitch of note 12")
    for step in range(8):
        tab.wait(0.07 if step else 0)
        x, y = box["x"] + box["width"] / 2, box["bottom"] - 4 - step * (box["height"] - 8) / 7
        kind = "mouseMoved" if step else "mousePressed"
        tab.call("Input.dispatchMouseEvent", type=kind, x=x, y=y, button="left", buttons=1, clickCount=1)

    tab.call("Input.dispatchMouseEvent", type="mouseReleased", x=x, y=y, button="left", clickCount=1)


def run_up_and_down(tab):
    focus(tab, "Pitch of note 12")
    for key in (["up"] * 7 + ["down"] * 7) * 2:
        tab.wait(0.05)
        tab.press(key)


def switch_note_1_ten_times(tab):
    for _ in range(10):
        tab.wait(0.1)
        tab.click("Long note 1")


def play(tab, steps):
    """Each step is a wait in milliseconds, a control's label, and for a slider its new value."""
    # A real click allows the sound, and the page's own are quicker.
    tab.click("Classic")
    tab.run(f"""(async () => {{
      for (const [ms, label, value] of {json.dumps(steps)}) {{
        await testClock.wait(ms)
        const control = label === "Listen" ? document.querySelector(".actions .quiet")
          : [...document.querySelectorAll("button, input")].find(it => (it.ariaLabel ?? it.textContent) === label)
        if (value === null) control.click()
        else Object.assign(control, {{ value }}).dispatchEvent(new Event("input", {{ bubbles: true }}))
      }}
    }})()""")


# Everything on the first screen that makes a sound. Listen is Stop while a song is playing.
CONTROLS = {
    "a pitch": lambda draw: (f"Pitch of note {draw.randint(1, 12)}", draw.randint(0, 7)),
    "a length": lambda draw: (f"Long note {draw.choice([1, 2, 3])}", None),
    "a preset": lambda draw: (draw.choice(["Homeward", "Lullaby", "Breach"]), None),
    "Listen": lambda _: ("Listen", None),
}


class Changes(SoundTest):
    def test_quick_changes_never_clip_and_the_last_sounds_in_full(self):
        for change, name, beats in [
            (drag_note_12_up, "high D", 2), (run_up_and_down, "low A", 2), (switch_note_1_ten_times, "low C", 1),
        ]:
            for is_listening in [False, True]:
                with self.subTest(change.__name__, is_listening=is_listening):
                    tab = self.open_song(HOMEWARD, longest_seconds=6)
                    if is_listening:
                        tab.click("Listen")
                        tab.wait(1.3)

                    change(tab)
                    last = now(tab)
                    tab.wait(2)
                    self.assertLess(Clip(tab, 0, last + 2).peak(), 1)
                    last_beat = first_beat(tab, last + (beats - 1) * BEAT)
                    self.assert_note(last_beat, name)
                    self.assertGreater(last_beat.loudness(), SINGING)
                    tab.close()

    # Notes of one pitch that begin together add up the most, so there are bursts with no wait.
    def test_no_mix_of_controls_at_any_speed_clips(self):
        for names in itertools.combinations_with_replacement(CONTROLS, 2):
            with self.subTest(names):
                draw = random.Random(str(names))
                waits = [ms for ms in [0, 5, 20, 50, 150] for _ in range(10)]
                tab = self.open_song("111111111111", longest_seconds=4)
                play(tab, [(ms, *CONTROLS[names[i % 2]](draw)) for i, ms in enumerate(waits)])
                tab.wait(1)
                peak = Clip(tab, 0, 3.2).peak()
                self.assertTrue(0.2 < peak < 1, peak)
                tab.close()

    def test_each_change_sounds(self):
        tab = self.open_song("000000000000", longest_seconds=4)
        play(tab, [(0 if pitch == 1 else 330, "Pitch of note 12", pitch) for pitch in range(1, 8)])
        tab.wait(1)
        for i, name in enumerate(list(SEMITONES)[1:]):
            self.assert_note(first_beat(tab, i * 0.33), name)

    def test_listen_or_a_preset_cuts_short_the_last_change(self):
        def high_d_in_its_second_beat(button):
            tab = self.open_song("000000000006", longest_seconds=2)
            focus(tab, "Pitch of note 12")
            tab.press("up")
            tab.wait(0.1)
            if button:
                tab.click(button)

            tab.wait(1)
            clip = Clip(tab, 0.45, 0.15)
            return clip, 20 * math.log10(strength(clip.faded(), hertz(SEMITONES["high D"])))

        alone, decibels = high_d_in_its_second_beat(None)
        self.assert_note(alone, "high D")
        self.assertGreater(alone.loudness(), SINGING)
        for button in ["Listen", "Lullaby"]:
            with self.subTest(button):
                self.assertLessEqual(high_d_in_its_second_beat(button)[1], decibels - 15)

    # Notes of one pitch at a steady pace build up the loudest echo.
    def test_changing_and_listening_in_step_does_not_clip(self):
        tab = self.open_song("666666666666&beats=222222222222", longest_seconds=5)
        play(tab, [(125, "Long note 1", None), (0, "Listen", None)] * 32)
        tab.wait(0.5)
        self.assertLess(Clip(tab, 0, 4.5).peak(), 1)


unittest.main()
