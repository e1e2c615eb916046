# Song Across the Deep

This is a one-button game about how sound bends in the sea. Six whales pass a twelve-note song from the Caribbean to the Arctic. You play each whale in turn, and try to sing at the depths from which the sea will carry a note to the next. At the end you hear the original beside what's left of it.

The sea is a toy. Its bending follows Munk's sound-speed profile, but the distances, times and decibels are made up, and no humpback dives this deep. The page synthesizes all of its sound. It's written in Stet, whose pages are experimental, and has been tried only in Chromium.

## Try it

You need Stet, and Node 22.15 or later. Run this in the project's folder:

    stet run --watch

1. Open <http://127.0.0.1:8080/?song=201231201321>, which chooses the song Lullaby.
2. Press "Begin", then the light bulb in the top bar to turn hints on, and then "Dive".
3. When the page says "Sing now", about three seconds later, hold Space until the button says "Listening…".

The page then says "Cahow heard all 12 notes" and "Nothing was lost on this crossing." Press "Become Cahow" to carry the song on.

## How to play

On the first screen, choose an ocean and a song. To write your own song, drag its notes up and down, and tap their numbers to make them long or short.

Your whale dives and rises by itself. **Hold Space, the Sing button or the sea itself** to sing the next notes. Faint rays show where a note would go, and a hoop at the listener lights up when it would be heard. With hints on, the *gold* on the whale's track shows where to sing. Escape pauses. After a dive, become the listener or dive again. The finale comes after the fifth crossing.

## The rules

### What's heard

- Each note is a fan of seven rays. A ray bends toward the depth where sound is slowest, loses strength when it bounces off the surface, and dies on the seabed.
- A note is heard if one of its rays passes within 160 m of the listener, and is louder than the noise there *when it arrives*. Ships cover low notes best, rain covers high ones, and cracking ice covers them all.
- A note that's lost against the seabed thuds once, when the last of its rays to hit the seabed does so. No other note thuds. It's marked lost only when its stray rays have ended too.

### Passing the song on

- A whale passes on only the notes that reached it, in their original order and at their original lengths. An echo never makes a second copy.
- A whale sings what it has without gaps. Notes that are unsung when it surfaces are lost.
- You can dive again as often as you like, but only the last try counts. If nothing was heard, you have to.
- The finale plays a rest for each missing note, as long as that note. On a phone held sideways, it shows the ocean, the verdict, both scores, the best and all four buttons at once.

### Singing

A note is short, which is one beat of 0.38 s, or long, which is two. The *usual rhythm* is three short notes and a long one, three times over.

- While the button is held, the whale sings in the song's rhythm. In a dive, every note sounds for its full length.
- A tap during a note does nothing, with one exception. **Once a note that you made long has had one beat, a new press begins the next,** and the long one rings on beneath it. Without that, most rhythms couldn't cross most oceans whole.
- A second finger or key isn't a new press while the first is down.
- Unless a dive is under way or another control has the focus, Space works the main button, even after a click on the sea. It does so once for each press, and that press sings nothing.

### The hoop and the hints

- The faint rays and the hoop speak of the next note as if it began this instant, with hints on or off. The hoop is lit if the note would be heard. It warns, with an orange triangle, if a ray would arrive but the note would be drowned or too faint. It's dark if no ray would arrive, or there's nothing left to sing.
- With hints on, "Sing now" shows when holding the button would get the next note heard. While a note is sounding, it alone looks ahead to when the next can start.
- The gold covers the tenths of a second at which the next note would be heard. With none left, it covers those at which every note of this whale's song would be. Notes lost on earlier crossings don't count.
- While a whale's song has a note that you made long, the page says "With long notes, tapping moves on sooner than holding." It does so before and during the dive, with hints on or off.

### Writing a song

- Notes 4, 8 and 12 are always long, and the other nine can be switched in any mix. Dragging never changes a length, and switching never changes a pitch.
- A note's length is switched by its number under the score. The numbers are all one width and stay put, and each note is centered over its own, at every size. A long note is wide in every score.
- Listen and the finale play the song's rhythm.
- The presets have the usual rhythm, and one shows as chosen only if the rhythm matches too.
- Each change sounds at once, and cuts short the note before it. The last sounds for its full length, unless Listen or a preset cuts it short in the same way. So nothing on the first screen clips the sound.

### Oceans

Classic is the default ocean, and 999 numbered ones each have five crossings of their own.

- On the first screen you can choose Classic, type a number, or press "New ocean". Each keeps the song, and the whale behind the title sings in the chosen ocean.
- "New ocean" draws from the other numbers where you have no best, or if there are none, from all the others.
- A typed number counts on Enter or on leaving the field, and spaces around it are ignored. Anything else leaves your choice as it was and puts the field back, and the page says "Oceans are numbered 1 to 999."
- A number always gives the same ocean, whatever the song, the device or what was played before.
- A numbered ocean's first crossing has no noise, and only its last has ice. Between them, in an order that varies, are a quiet ridge that stops notes, a crossing with ships or a squall, and one with both a ship and a squall. Every ship, squall and crack can drown a note that a calm sea would let through.
- Its dives last 18 to 26 s. Each sea's bed and channel meet the next's, and whales stay over 300 m above the seabed.
- Each title and its advice are true of their crossing. The first explains the hoop, and the first with noise explains the triangle.
- A tenth of a second is *safe* if a note of any pitch would be heard when begun at each tenth within 0.2 s of it. Any song, in any rhythm, can cross any numbered ocean whole, by taps at safe tenths. After the first crossing, no stretch of gold is longer than 4.8 s.
- Presses that get a whole song over one ocean get six notes at most over the next number, nine times in ten or more.

### Links and Back

- The address and both "Copy a link"s carry the song and the ocean, as in `?song=145676453576&beats=211211221112&ocean=417`. They leave out the usual rhythm and Classic. A reload keeps all three parts, and ends the journey.
- A part that's bad or missing costs only itself. For `song`, the page opens Homeward's pitches. For `beats`, which has to be twelve 1s and 2s with a 2 at each phrase's end, it opens the usual rhythm. For `ocean` it opens Classic, and if the number was bad, says "Oceans are numbered 1 to 999."
- Back undoes a preset or a change of ocean. Dragging a note, switching its length and choosing the ocean that's already chosen give it nothing to undo.
- A journey keeps the song and the ocean that it began with, and names the ocean. Back during one changes only the address, and "Start over" then goes by the address.
- The finale's buttons go by the journey. "Copy a link" and "Sing again" keep its song, rhythm and ocean, and "New ocean" keeps its song and rhythm.

### Bests and switches

- The browser keeps the Hints and Sound switches, and your *best* in each ocean, which is the most notes that have crossed it in any rhythm.
- A journey can change only the best of the ocean that it crossed, and never lowers it. Two tabs keep each other's bests.
- A saved best outside 0 to 12 counts as none for that ocean alone, and the switches are still kept.
- A best that the browser won't save gets a warning, and counts until the page is closed.

### Double taps

- A press on Sing within half a second of clicking Dive or Resume counts from the half second's end, if it's still down then. So a double click sings nothing.
- A double tap on a button that leads to another screen never changes your song. A press on a note, its number or a preset does nothing if it begins within half a second of a click or tap that brought back the first screen, however long it lasts. Keys work at once.

### Messages and interruptions

- If the browser won't copy a link, a warning shows all of it, and stays until it's dismissed by finger, mouse or keyboard.
- Messages about a link or a numbered ocean's best keep to the top half of the window, clear of the screen's main button. If they pile up, the newest is the one in view.
- While a browser allows no sound, as during a phone call or before the first finger is lifted, the game goes on in silence. Those sounds aren't played later.
- If the page stalls while it's playing a song back, the song goes on from where it was.

## Limits

- The gold and the safe tenths are promised only at exact tenths of a second, so a note that's begun between two gold tenths can be lost. About a quarter of the numbered crossings have such a hole, which can fill nearly the whole tenth, and Classic's last dive has 17 ms of them. A check at every 10 ms found none between safe tenths.
- A tap that comes slightly early is dropped after a note that you made long, though after a short one it would still sing.
- While a tooltip shows, Escape closes it, and it takes a second Escape to pause.
- "Start over" asks only once the song has been passed on. Until then it throws away even a finished first crossing at once.
- On the narrowest phones, a slow second tap on the top bar's "Start over" can land on "New ocean".
- If the browser won't save a switch or Classic's best, the notice is at the bottom, and can cover the main button until it's dismissed.
- Pressing the finale's play buttons about twenty times a second can clip the sound.
- In forced colors, the counts show a dive's progress, and its score doesn't.

## What's proved

The rules below are proved for every song, rhythm and sea, and every way of pressing the button. The claims are in site/src/rules, but for one in player_bests.stet. They don't rule out a crash or a hang. They all rest on two things that are only tested:

- **The page** turns keys and touches into presses, keeps the clock, hands the rules the right song and ocean, and draws, writes and plays what they say.
- **The sea's numbers** say where the whale is, how a ray bends and so what it meets, how long it takes, how loud a ray or a noise is, how far earshot reaches and how long a beat lasts.

| What's proved | Where else the proof stops |
|-|-|
| A song's notes are always in their original order, and none is there twice. (song.stet) | |
| Each whale starts with exactly the notes that it heard. No note is invented or changed, and one that an earlier crossing lost never comes back. (journey.stet) | |
| Passing a song on never changes which notes are long. (journey.stet, song.stet) | That notes 4, 8 and 12 are long is checked on every call. |
| A song is passed on only if some of it was heard, and no more could be. Another try starts afresh. (journey.stet, dive.stet) | |
| A whale sings its notes in turn, and only while the button is down during its dive. A press starts a note at once if the last has ended. While it's held, each note starts just as the last ends, whatever the frame rate. (dive.stet, journey.stet) | Holding back a press for the half second after a click is only tested. |
| Only a new press can begin a note before the last has ended, and only in the second beat of one that you made long. The same taps begin the notes at the same moments in every rhythm. (dive.stet) | That's for taps that take no time. Limits says how a real one differs. |
| A song counts as having a note that you made long just when one of its notes is longer than in the usual rhythm. Without one, a tap is no sooner than a hold. (song.stet, dive.stet) | That the sentence about tapping follows this is only tested. |
| A note is heard exactly when it was sung and one of its rays has arrived louder than the calm sea and every noise at that moment. Ships cover low notes best, rain high ones, and ice all alike. (dive.stet, crossing.stet, noise.stet) | |
| A note's rays start where the whale sang it, and never pass through the seabed. A ray arrives exactly when it gets within earshot of the listener. (rays.stet, dive.stet) | |
| A note sounds once when it's sung, and once more if the listener gets it, never for an echo. A note that's lost against the seabed thuds once, when the last of its rays to hit does so. No other note thuds. (cues.stet) | |
| A note is called lost only once it can't be heard. The seabed or the distance is blamed only if no ray arrived and most ended that way. A ship, rain or ice is blamed only if it covered a ray that a calm sea would have let through. The ray that shows the loss ends in a way that matches. (dive.stet) | |
| The hoop at the instant that a note begins tells its fate. If it's lit the note is heard, if it warns the note is drowned or too faint, and if it's dark no ray arrives. With nothing left to sing, it's dark. (aim.stet) | A held note can begin between two frames, at an instant that's never drawn. |
| At every moment, "Sing now" shows exactly when holding the button would get the next note heard, even if it has to wait for the one before. (survey.stet) | |
| The gold covers just the tenths at which the next note would be heard. With none left, it covers those at which every note of the whale's song would be. (survey.stet) | It says nothing of the moments between tenths. |
| A note that's begun at a safe tenth is heard, whatever its pitch and whatever else is sung. (fairness.stet) | That every numbered crossing has room for twelve such taps is only tested. |
| A ship or a squall is over the listener when it's loudest, and is never quieter for being nearer. A floe starts to glow at least 2.2 s before it makes any noise, and is brightest as it cracks. (omens.stet) | The glow is too faint to see for about its first second. It can come too late for a note that's about to be sung, which is why the hoop warns. |
| Saving a numbered ocean's best never writes over another ocean's, and replaces only a lower or impossible one. (player_bests.stet, bests.stet) | That it's saved at all, and all of Classic's best, are only tested. Two tabs could still clash by finishing the same ocean within a few milliseconds. |
| "New ocean" draws from just the other numbers with no best, or if there are none, from all the others. (bests.stet) | Reading the saved bests, and the draw itself, are only tested. |

## What's only tested

The other rules are only tested, in these ways.

- **The sea.** The bending is compared with Snell's law. Whole songs are played over every crossing of Classic, and its gold is found to have room for any other.
- **The numbered oceans.** All 999 are checked against their rules, one by one. Three songs are played over each in three ways, and a song of twelve long notes by taps. All 512 rhythms are played over Ocean 52. A checksum keeps every ocean as it is.
- **The page.** It's played by keys, mouse, emulated touch and a screen reader's click, through whole journeys over Classic and several numbered oceans. The tests read back its words, scores, links and saved bests, and try Back, two tabs, full storage and a refused clipboard. They check the layout on phones held either way and on a desktop.
- **The canvas.** It's read at chosen pixels. The gold and the hoop are compared with notes that are really sung, and the squall and the floe with the noise gauge.
- **The sound.** Chromium renders it into memory as the built page is played. The tests measure its pitches, lengths, sides and peaks, and try muting, a stall and an imitated phone call.
- **The speed.** Choosing an ocean or reaching a crossing has to keep the page busy for under a second.

No test says whether the synthesizer sounds good. No real phone, screen reader or loudspeaker has been tried.

## Working on it

    stet prove           # proves the claims
    stet test            # runs the tests, which need Chromium
    stet test --scripts  # also runs the scripts in test/, which need Python 3.10 or later

| In site/src | What it has |
|-|-|
| rules/ | It has songs, rays, noise, dives and the journey, with no vars or views. atlantic.stet has Classic's five crossings, and oceans.stet gives any ocean's. |
| game.stet | It has the journey and its phases. clock.stet moves it on in every frame. |
| controls.stet | It turns keys, clicks and touches into presses, and has the half second after a click. |
| address.stet | It has the chosen song and ocean. |
| player_bests.stet, prefs.stet | They have the bests and the switches. |
| app.stet | It puts the views together. The other files beside it are those views and what they need. A view's styles are in the .css file of the same name, and site/style.css has those that several share. |
| paint/, sound/ | They have the canvas and the synthesizer. |
| testing/ | It has the helpers that the page tests share. |

The scripts in test/ play the built site in Chromium, for the sound, the speed and the inputs that a page test can't give. They share chromium.py, which drives the browser, playing.py, which plays dives, and ears.py, which measures a recording.

A numbered ocean is drawn from its number by rules/drafts.stet. Many drafts of a crossing are unfair, so tools/search finds the first that's fit, and rules/attempts.txt records which it was. Changing the drafts or that file changes oceans that people know. If the rules of sound change, the search has to be run again, which takes about five minutes on four cores:

    stet build tools/search/main.stet -o tmp/search && tmp/search > site/src/rules/attempts.txt

The page uses Stet's look, icons, dialog, toasts and tooltips. It leaves out four parts that might have fitted. widgets/shortcuts hears a key's press but not its release, and singing needs both. extra/data_table is for sorting and filtering, and the finale's five crossings are a list in a fixed order. extra/zoomable would take the presses on the sea that sing. widgets/combobox picks from a list, and an ocean's number is simply typed.
