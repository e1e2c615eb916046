# Song Across the Deep

A one-button game about how sound bends in the sea. Six whales pass a twelve-note song from the Caribbean to the Arctic, over a ridge, under ships, through a gale and beneath the ice. That's the Classic ocean, and 999 numbered ones each have five crossings of their own. At the end you hear the original beside what's left of it. The page synthesizes all of its sound.

It's written in Stet, whose pages are experimental. It has been tried only in Chromium.

    stet run --watch     # serves it at http://127.0.0.1:8080, and needs Node 22.15 or later
    stet prove           # proves the claims
    stet test            # runs the tests, which need Chromium
    stet test --scripts  # also records the built page's sound, which needs Python 3.10 or later

## How to play

Choose an ocean and a song, or write your own: drag its notes, and tap their numbers to make them long or short. A link can carry it all. If you try a preset or another ocean, Back returns to what you had. Your whale dives and rises by itself. **Hold Space, the Sing button or the sea itself** to sing the next notes. Faint rays show where a note would go, and the listener's hoop lights up when it would be heard. Then become the listener, or dive again. The light bulb shows when to sing. Escape pauses, or first closes a tooltip if one is showing.

## The rules

- A whale passes on only notes that reached it, in their original order. An echo never makes a second copy.
- Each note is a fan of seven rays. A ray bends toward the depth where sound is slowest, loses strength when it bounces off the surface, and dies on the seabed.
- A note is heard if one of its rays passes within 160 m of the listener, and is louder than the noise there *when it arrives*. Ships cover low notes best, rain covers high ones, and cracking ice covers them all.
- Like the faint rays, the hoop speaks of the next note as if that began this instant, with hints on or off. It's lit if the note would be heard. It warns, with an orange triangle, if a ray would arrive but the note would be drowned or too faint. It's dark if no ray would arrive, or there's nothing left to sing. While a note is sounding, only the hint "Sing now" looks ahead to when the next can start.
- With hints on, the gold on the whale's track is for the next note while there is one. After that it covers just the tenths of a second at which every note of this whale's song would be heard. Notes lost on earlier crossings don't count.
- A note that's lost against the seabed thuds once, when the last of its rays to hit the seabed does so. No other note thuds. It's marked lost only when its stray rays have ended too.

### Rhythm

A note is short, which is one beat of 0.38 s, or long, which is two. The *usual rhythm* is three short notes and a long one, three times over.

- On the first screen, notes 4, 8 and 12 stay long, and the other nine can be switched in any mix. Like dragging, switching sounds the note and gives Back nothing to undo. Dragging never changes a length, and switching never changes a pitch.
- Nothing that you do on the first screen clips the sound. Each change sounds at once, and cuts short the note before it. The last sounds for its full length, unless you start Listen or a preset, which cut it short in the same way.
- A long note is wide in every score. Listen and the finale play the song's rhythm, and so does a whale while the button is held. In the finale, a missing note's rest is as long as that note.
- Passing a song on never changes which of its notes are long.
- A song in the usual rhythm, and so every link from before there were others, plays exactly as it did.
- **Once a note that you made long has had one beat, a new press begins the next,** and the long one rings on beneath it. Without that, most rhythms couldn't cross most oceans whole, and the rules below say that any song can and that no ocean changes.
- While a whale's song has a note that you made long, the page says "With long notes, tapping moves on sooner than holding." It does so before and during the dive, with hints on or off.
- The address and both "Copy a link"s carry any other rhythm than the usual, as `beats=211211221112`. If that's anything but twelve 1s and 2s with a 2 at each phrase's end, the song opens in the usual rhythm, with its pitches and ocean.
- The presets have the usual rhythm, and one shows as chosen only if the rhythm matches too. Choosing an ocean, "Sing again" and "New ocean" keep the rhythm. An ocean has one best, whatever the rhythm.

### Oceans

Classic is the default, and there are 999 numbered oceans beside it.

- On the first screen you can choose Classic, type a number, or press "New ocean". That draws another number, from those where you have no best while there are any. Typing anything else keeps your choice, and says "Oceans are numbered 1 to 999." The whale behind the title sings in the chosen ocean.
- The address and "Copy a link" carry the number beside the song, as `ocean=417`. A bad one opens Classic, and says that same sentence. Back undoes a change of ocean. A journey stays in the ocean where it began, and names it.
- A number always gives the same ocean, whatever the song, the device or what was played before.
- Its first crossing has no noise, and only its last has ice. Between them, in an order that varies, are a quiet ridge that stops notes, a crossing with ships or a squall, and one with both a ship and a squall. Every ship, squall and crack can drown a note that a calm sea would let through.
- Dives last 18 to 26 s. Each sea's bed and channel meet the next's, and whales stay over 300 m above the seabed.
- Each title and its advice are true of their crossing. The first explains the hoop, and the first with noise explains the triangle.
- A tenth of a second is *safe* if a note of any pitch would be heard when begun at each tenth within 0.2 s of it. Any song, in any rhythm, can cross any numbered ocean whole, by taps at safe tenths. After the first crossing, no stretch of gold is longer than 4.8 s.
- Presses that get a whole song over one ocean get six notes at most over the next number, nine times in ten or more.
- Each ocean has its own best. A journey can change only the best of the ocean that it crossed, and never lowers it. Two tabs never lose each other's.
- In the finale, "Copy a link" and "Sing again" keep the journey's song and ocean, and "New ocean" keeps its song.

### What the brief and the tickets left open

- In a dive, a note always sounds for its full length. A tap during one does nothing, except in the second beat of a note that you made long. A second finger or key isn't a new press while the first is down. Notes that are unsung when the whale surfaces are lost.
- A press on Sing within half a second of clicking Dive or Resume counts from the half second's end, if it's still down then. So a double click sings nothing.
- Unless a dive is under way or another control has the focus, Space works the main button, even after a click on the sea. It does so once for each press, and that press sings nothing.
- A double tap on a button that leads to another screen never changes your song. A press on the notes or their numbers does nothing if it begins within half a second of a click or tap that brought back the first screen, however long it lasts. Nor does one on a preset, since that can be under the finger too. Keys work at once.
- A note's length is switched by its number under the score, since pressing the note itself moves its pitch. The numbers are all one width and stay put, and each note is centered over its own, at every size.
- If the browser won't copy a link, a warning shows all of it, and stays until it's dismissed by finger, mouse or keyboard. Messages about a link or a numbered ocean's best keep to the top half of the window, clear of the screen's main button. If they pile up, the newest is the one in view.
- A typed number counts on Enter, or on leaving the field, and spaces around it are ignored. A bad one, or none, is replaced by the chosen ocean's. Choosing the ocean that's already chosen gives Back nothing to undo.
- An address with a good `beats` and a bad `song`, or none, opens Homeward's pitches in that rhythm.
- If the only number with no best is the chosen one, "New ocean" draws from all the others.
- Back during a journey changes only the address. "Start over" then goes by the address, and the finale's buttons by the journey.
- A whale sings what it has without gaps. The finale plays a rest for each missing note. On a phone held sideways, it shows the ocean, the verdict, both scores, the best and all four buttons at once.
- You can dive again as often as you like, but only the last try counts. If nothing was heard, there's nothing to pass on, so you have to.
- While a browser allows no sound, as during a phone call or before the first finger is lifted, the game goes on in silence. Those sounds aren't played later. If the page stalls while it's playing a song back, that goes on from where it was.
- The browser keeps your bests and the two switches. A saved best outside 0 to 12 counts as none for that ocean alone, and the switches are still kept. A best from before there were numbered oceans is Classic's. A best that the browser won't save gets a warning, and counts until the page is closed. A reload ends the journey, and keeps the song, its rhythm and the ocean.
- The sea is a toy. Its bending follows Munk's sound-speed profile, but the distances, times and decibels are made up, and no humpback dives this deep.

### Limits

These are known, and stay as they are.

- While a tooltip shows, it takes a second Escape to pause.
- The gold is promised only at tenths of a second. A note that's begun between two gold tenths can be lost.
- A tap that comes slightly early is dropped after a note that you made long, though after a short one it would still sing.
- "Start over" asks only once the song has been passed on. Until then it throws away even a finished first crossing at once.
- In forced colors, the counts show a dive's progress, and its score doesn't.
- If the browser won't save a switch or Classic's best, the notice is at the bottom, and can cover the main button until it's dismissed.
- On the narrowest phones, a slow second tap on the top bar's "Start over" can land on "New ocean".
- Pressing the finale's play buttons about twenty times a second can clip the sound.

## What's proved

The rules below are proved for every song, rhythm and sea, and every way of pressing the button. The claims are in site/src/rules, but for one in prefs.stet. They don't rule out a crash or a hang, and they share three gaps:

- **The page is only tested.** That covers turning keys and touches into presses, the clock, what each button does, handing the rules the right song and ocean, and all that's drawn, written or played.
- **The sea's numbers are only tested.** Those are where the whale is, how a ray bends and so what it meets, how long it takes, how loud a ray or a noise is, how far earshot reaches and how long a beat lasts.
- **The gold and the safe tenths are proved only at exact tenths of a second.** A note that's begun between two gold tenths can be lost. About a quarter of the numbered crossings have such a hole, which can fill nearly the whole tenth, and Classic's last dive has 17 ms of them. None was found between safe tenths, in a check at every 10 ms. The proofs about the hoop and "Sing now" hold at every moment.

| What's proved | Where else the proof stops |
|-|-|
| A song's notes are always in their original order, and none is there twice. (song.stet) | |
| Each whale starts with exactly the notes that it heard. No note is invented or changed, and one that an earlier crossing lost never comes back. (journey.stet) | |
| Passing a song on never changes which notes are long. (journey.stet, song.stet) | That notes 4, 8 and 12 are long is checked on every call. |
| A song is passed on only if some of it was heard, and no more could be. Another try starts afresh. (journey.stet, dive.stet) | |
| A whale sings its notes in turn, and only while the button is down during its dive. A press starts a note at once if the last has ended. While it's held, each note starts just as the last ends, whatever the frame rate. (dive.stet, journey.stet) | The page holds back a click or touch on Sing until half a second after clicking Dive or Resume. That's only tested. |
| Only a new press can begin a note before the last has ended, and only in the second beat of one that you made long. The same taps begin the notes at the same moments in every rhythm. (dive.stet) | That's for taps that take no time. A real tap that comes a moment early can still sing after a short note, but sings nothing after one that you made long. |
| A song counts as having a note that you made long just when one of its notes is longer than in the usual rhythm. Without one, a tap is no sooner than a hold. (song.stet, dive.stet) | That the sentence about tapping follows this is only tested. |
| A note is heard exactly when it was sung and one of its rays has arrived louder than the calm sea and every noise at that moment. Ships cover low notes best, rain high ones, and ice all alike. (dive.stet, crossing.stet, noise.stet) | |
| A note's rays start where the whale sang it, and never pass through the seabed. A ray arrives exactly when it gets within earshot of the listener. (rays.stet, dive.stet) | |
| A note sounds once when it's sung, and once more if the listener gets it, never for an echo. A note that's lost against the seabed thuds once, when the last of its rays to hit does so. No other note thuds. (cues.stet) | |
| A note is called lost only once it can't be heard. The seabed or the distance is blamed only if no ray arrived and most ended that way. A ship, rain or ice is blamed only if it covered a ray that a calm sea would have let through. The ray that shows the loss ends in a way that matches. (dive.stet) | |
| The hoop at the instant that a note begins tells its fate. If it's lit the note is heard, if it warns the note is drowned or too faint, and if it's dark no ray arrives. With nothing left to sing, it's dark. (aim.stet) | A held note can begin between two frames, at an instant that's never drawn. |
| "Sing now" shows exactly when holding the button would get the next note heard, even if it has to wait for the one before. (survey.stet) | |
| The gold covers just the tenths at which the next note would be heard. With none left, it covers those at which every note of the whale's song would be. (survey.stet) | |
| A ship or a squall is over the listener when it's loudest, and is never quieter for being nearer. A floe starts to glow at least 2.2 s before it makes any noise, and is brightest as it cracks. (omens.stet) | The glow is too faint to see for about its first second. It can come too late for a note that's about to be sung, which is why the hoop warns. |
| A note that's begun at a safe tenth is heard, whatever its pitch and whatever else is sung. (fairness.stet) | That every numbered crossing has room for twelve such taps is only tested, though on all 4,995 of them. |
| Saving a numbered ocean's best never writes over another ocean's, and replaces only a lower or impossible one. (prefs.stet, bests.stet) | That it's saved at all, and all of Classic's best, are only tested. Two tabs could still clash by finishing the same ocean within a few milliseconds. |
| "New ocean" draws from just the other numbers with no best, or if there are none, from all the others. (bests.stet) | Reading the saved bests, and the draw itself, are only tested. |

## What's only tested

- The sea's numbers. The bending is compared with Snell's law.
- That a whole song can get over every crossing of Classic. Three songs are played through, in the usual rhythm and with every note long, and the hints' stretches are found to have room for any other.
- All 999 oceans, one by one: their kinds of crossing, dives, seams and clearances, room at safe tenths, the length of the gold, that each ridge and noise costs notes, and their words. Three songs are played over each in three ways, and the same presses over the next number get seven notes or more once in those 8,991 tries. A song of twelve long notes is tapped over each, and all 512 rhythms over Ocean 52. A checksum keeps every ocean as it is.
- That choosing an ocean or reaching a crossing keeps the built page busy for under a second. It took 0.1 s at most, with hints on, on a desktop processor.
- The page itself: keys and their repeats, touch, double clicks, a screen reader's click, pausing, the scores and figures, links to songs and oceans, Back, reduced motion, whole journeys over Classic and several numbered oceans, and the ocean's controls and the finale on phones held either way. Moving to another window is tried by giving the focus to a frame.
- That a double tap leaves the song alone, after each of the four ways back to the first screen, and when an early press on Sing counts.
- At seven sizes from 320 by 568 to 1280 by 800: that each note is over its number, that the sentence about tapping can be read, and that the messages about a link leave each screen's main button clear, with the clipboard refused or allowed.
- Rhythms on the page: switching by mouse, keyboard and finger, what a screen reader is told, the wide beads, when Listen and the finale play each note, and the address. All 512 come back from their digits.
- That only a better journey replaces an ocean's best, that an impossible one counts as none, and that two tabs keep each other's bests and settings.
- The canvas, at chosen pixels: the whales, the path of a heard note and of a lost one, the faint rays, the hoop, the ridge, a ship and the panorama's paths. The hints are compared with notes that are really sung, on every crossing of Classic and of Ocean 417. So is the hoop in Classic, five times a second on a phone held either way. The squall and the floe are compared with the noise gauge.
- The sound, which Chromium renders into memory as the built page is played: all eight pitches, how long a short or a long note lasts, a long one ringing on beneath a tap, which side each whale is on, the thud, each racket, muting, and the finale's two songs, which don't clip when they're played together. Nor do the first screen's controls, in every pairing and at several speeds. It's also recorded from a muted start, through a stall, and after a time when it wasn't allowed. The browser's refusal is imitated, and no real phone has been tried.

No test says whether the synthesizer sounds good, or sends it to a real loudspeaker.

## The code

| In site/src | What it has |
|-|-|
| rules/ | Songs, rays, noise, dives and the journey, with no vars or views. atlantic.stet has Classic's five crossings, and oceans.stet gives any ocean's |
| paint/ | The canvas |
| sound/ | The synthesizer, behind a port that tests can listen to |
| game.stet | The state and the clock. The files beside it are the views, and what they need |

A numbered ocean is drawn from its number by rules/drafts.stet. Many drafts of a crossing are unfair, so tools/search finds the first that's fit, and rules/attempts.txt records which it was. The page only draws those five. Changing the drafts or that file changes oceans that people know. If the rules of sound change, the search has to be run again, which takes about five minutes on four cores:

    stet build tools/search/main.stet -o tmp/search && tmp/search > site/src/rules/attempts.txt

The scripts in test/ play the built site in Chromium, for the sound, for its speed, for a refused clipboard and for the inputs that a page test can't give. They share chromium.py, which drives the browser, and ears.py, which measures a recording.

The page uses Stet's look, icons, dialog, toasts and tooltips. It leaves out four parts that might have fitted. widgets/shortcuts hears a key's press but not its release, and singing needs both. extra/data_table is for sorting and filtering, and the finale's five crossings are a list in a fixed order. extra/zoomable would take the presses on the sea that sing. widgets/combobox picks from a list, and an ocean's number is simply typed.
