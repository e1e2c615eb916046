# Reviews

## 2027-01-09, of 4c2f9a1

I played the built page in Chromium, by mouse, keys and emulated touch, at sizes from 320 by 568 to 1280 by 800. I tried the ticket's case 3 with and without `beats`, damaged and odd links, 238 changes of pitch in five seconds, double presses, storage that was full, blocked or damaged, a second tab, and 2,700 random steps. I also compared the gold with what's heard at every 10 ms of all 999 oceans, at all eight pitches. Nothing panicked, and I saw no proved rule broken. I didn't listen to the sound, or try a real phone or screen reader.

### Bugs

1. **A double tap on "Sing again" rewrites a note of your song, on a small phone held sideways.**
   - Input: at 667 by 375, open `?song=201231201320`, finish a journey, and tap the middle of "Sing again" twice, a quarter of a second apart.
   - Right answer: the first screen with the same song, since README.md says that "Sing again" keeps the journey's song.
   - What it did: note 12 went from low A to high C, and the address became `?song=201231201326`. The history gained no step for Back to undo, and a reload keeps the changed song.
   - A mouse's double click does the same. So does 640 by 360, and at 568 by 320 it changes note 11. There, a double tap on the lower half of "Yes, start over" changes note 9. It didn't happen at 844 by 390 or 390 by 800.

2. **Escape doesn't pause while a tooltip is showing.** This one is small.
   - Input: during a dive, rest the mouse on the Sound button, or reach it by Shift+Tab. Once its tooltip shows, press Escape. Resting on Hints does the same.
   - Right answer: the dive pauses, since README.md says "Escape pauses".
   - What it did: the dive went on, from 407 m to 604 m in the next second. It takes a second Escape to pause.

### For the owner to decide

README.md names each of these gaps, and each can cost a player notes.

- **The gold has holes in the numbered oceans.** On 1,321 of the 4,995 crossings, at some pitch, a note is lost if it's begun between two gold tenths. The worst holes fill nearly the whole tenth. With `?song=777777777777&ocean=636`, on the second crossing, a note at 7.10 s or 7.20 s is heard, and one at 7.15 s is drowned by a ship. "Sing now" rightly gives way to "Wait" there.
- **A tap that's a little early is dropped after a note that you made long.** Press for 0.1 s at 1.00 s, and again at 1.35 s. The usual rhythm sings two notes, and `?beats=211211121112` sings one. So a tap can fare worse than in the usual rhythm, though README.md says that it never has to wait longer.
- **The page never says that a long song needs taps.** Holding the button whenever "Sing now" shows gets all of Homeward over Classic. With `beats=222222222222`, it loses three notes at the ridge.
- **A hold that begins within half a second of clicking Resume sings nothing, however long it lasts.** I pressed Sing after 0.4 s and held it for 3 s. It's taken for the second half of a double click.

## 2027-01-09, of e1ab1ce

I looked where the review above didn't, again in Chromium. I measured the sound that the page sends to the loudspeaker. I tried a refused clipboard, plain HTTP, a site in a subfolder, Back after a reload or another page, a page that's restored after another tab has set a best, and a typed ocean that's left by a click on another control. I also tried wide fingers on the beads and switches, a finger held past a dive's end, the dialog during a dive and a handover, and a processor six times slower with the window turned in mid-hold. I checked the layout at 17 sizes from 280 to 2560 wide, forced colors, and the first screen's accessibility tree. Nothing panicked, and I saw no proved rule broken. I didn't listen by ear, or try a real phone or screen reader. The code hasn't changed since the review above, so its bugs are still open.

### Bugs

1. **If the browser won't copy a link that has a rhythm and an ocean, the warning covers the main button, and a finger can't close it.**
   - Input: deny the site the clipboard. At 844 by 390, open `?song=145676453576&beats=211211221112&ocean=417`, and tap "Copy a link".
   - Right answer: a warning that shows the whole link, since that's what it's for, and that can be closed.
   - What it did: the link ran off the screen after `&o`, so what can be read of it has no ocean. Dismiss was off the screen too, at 924 to 950 px. The warning covered all of Begin and Listen, and was still there after swipes, a tap and 20 s. A reload cleared it.
   - At 390 by 800 it leaves a tenth of Begin, and stays over Sing in the dive. Dismiss is off the screen there, and at 1280 by 800. With a rhythm and no ocean, only 10 of its 26 px show on a phone. With no rhythm, it fits.

2. **Dragging a note quickly overloads the sound.** This one is small.
   - Input: on the first screen, drag note 12 from the bottom of its column to the top in half a second.
   - Right answer: the output stays within full scale, which is 1.0, since anything beyond that is clipped. Listen peaks at 0.47, and twelve long notes that are tapped over one another in a dive peak at 0.71.
   - What it did: the left channel peaked at 1.33, with 153 samples over full scale. Dragging up and down twice in 1.2 s peaked at 1.79, with 4,426 over. Arrow keys at 20 presses a second reached 2.07. One stroke that took a second or more didn't clip.

### For the owner to decide

- **"Start over" throws away a finished first crossing without asking.** With "Cahow heard all 12 notes" showing, one click on it returns to the first screen. It asks only after "Become Cahow", and its icon, a circling arrow, could be taken for "Dive again".
- **On a phone held upright, "Copied a link" covers the middle of Begin while it shows.** At 390 by 664 and 320 by 568, a tap there does nothing. It goes away by itself.
- **In forced colors, as in Windows' high contrast, the dive's score doesn't show how far the song has got.** Notes that are still to sing, on the way and heard are all the same empty outline. The counts beneath them are right.
