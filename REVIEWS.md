# Reviews

## 2027-01-09, of 4c2f9a1

I played the built page in Chromium, by mouse, keys and emulated touch, at sizes from 320 by 568 to 1280 by 800. I tried the ticket's case 3 with and without `beats`, damaged and odd links, 238 changes of pitch in five seconds, double presses, storage that was full, blocked or damaged, a second tab, and 2,700 random steps. I also compared the gold with what's heard at every 10 ms of all 999 oceans, at all eight pitches. Nothing panicked, and I saw no proved rule broken. I didn't listen to the sound, or try a real phone or screen reader.

### Bugs

1. **A double tap on "Sing again" rewrites a note of your song, on a small phone held sideways.**
   - Input: at 667 by 375, open `?song=201231201320`, finish a journey, and tap the middle of "Sing again" twice, a quarter of a second apart.
   - Right answer: the first screen with the same song, since README.md says that "Sing again" keeps the journey's song.
   - What it did: note 12 went from low A to high C, and the address became `?song=201231201326`. The history gained no step for Back to undo, and a reload keeps the changed song.
   - A mouse's double click does the same. So does 640 by 360, and at 568 by 320 it changes note 11. There, a double tap on the lower half of "Yes, start over" changes note 9. It didn't happen at 844 by 390 or 390 by 800.

2. **Escape doesn't pause while a tooltip is showing.** This one is small.
   - Input: during a dive, rest the mouse on the Sound button, or reach it by Shift+Tab. Once its tooltip shows, press Escape. Resting on Hints does the same.
   - Right answer: the dive pauses, since README.md says "Escape pauses".
   - What it did: the dive went on, from 407 m to 604 m in the next second. It takes a second Escape to pause.

### For the owner to decide

README.md names each of these gaps, and each can cost a player notes.

- **The gold has holes in the numbered oceans.** On 1,321 of the 4,995 crossings, at some pitch, a note is lost if it's begun between two gold tenths. The worst holes fill nearly the whole tenth. With `?song=777777777777&ocean=636`, on the second crossing, a note at 7.10 s or 7.20 s is heard, and one at 7.15 s is drowned by a ship. "Sing now" rightly gives way to "Wait" there.
- **A tap that's a little early is dropped after a note that you made long.** Press for 0.1 s at 1.00 s, and again at 1.35 s. The usual rhythm sings two notes, and `?beats=211211121112` sings one. So a tap can fare worse than in the usual rhythm, though README.md says that it never has to wait longer.
- **The page never says that a long song needs taps.** Holding the button whenever "Sing now" shows gets all of Homeward over Classic. With `beats=222222222222`, it loses three notes at the ridge.
- **A hold that begins within half a second of clicking Resume sings nothing, however long it lasts.** I pressed Sing after 0.4 s and held it for 3 s. It's taken for the second half of a double click.
