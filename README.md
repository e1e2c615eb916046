# Song Across the Deep

A one-button game about how sound bends in the sea. Six whales pass a twelve-note song from the Caribbean to the Arctic, over a ridge, under ships, through a gale and beneath the ice. At the end you hear the original beside what's left of it. The page synthesizes all of its sound.

It's written in Stet, whose pages are experimental. It has been tried only in Chromium.

    stet run --watch    # serves it at http://127.0.0.1:8080, and needs Node 22.15 or later
    stet prove          # proves the claims
    stet test           # runs the tests, which need Chromium

## How to play

Choose a song, or drag its notes to write your own, which a link can carry. Your whale dives and rises by itself. **Hold Space, the Sing button or the sea itself** to sing the next notes. Faint rays show where a note would go, and the listener's hoop lights up when they reach it. Noise can still drown a note, so watch what's coming. Then become the listener, or dive again. Escape pauses, and the light bulb shows when to sing.

## The rules

- A whale passes on only notes that reached it, in their original order. An echo never makes a second copy.
- Each note is a fan of seven rays. A ray bends toward the depth where sound is slowest, loses strength when it bounces off the surface, and dies on the seabed.
- A note is heard if one of its rays passes within 160 m of the listener, and is louder than the noise there *when it arrives*. Ships cover low notes best, rain covers high ones, and cracking ice covers them all.

The brief left these open:

- A note always lasts its full length, and a tap during one does nothing. Notes that are unsung when the whale surfaces are lost.
- A whale sings what it has without gaps. The finale plays a rest for each missing note.
- You can dive again as often as you like, but only the last try counts. If nothing was heard, there's nothing to pass on, so you have to.
- The browser keeps your best result and the two switches. A reload ends the journey, and keeps the song.
- The sea is a toy. Its bending follows Munk's sound-speed profile, but the distances, times and decibels are made up, and no humpback dives this deep.

## What's proved

These hold for every song, every sea and every way of pressing the button. They're about calls that return, and don't rule out a panic. The claims are in site/src/rules.

- A song's notes are always in their original order, and none is there twice. (song.stet)
- Each whale starts with exactly the notes that it heard. No note is invented or changed, and one that an earlier crossing lost never comes back. (journey.stet)
- A whale sings its notes in turn, one at a time, and only while the button is held during its dive. A press is never ignored while it has a note left and its voice is free. Turning keys and touches into a press is only tested. (dive.stet, journey.stet)
- The listener has a note if and only if it was sung, and one of its rays has arrived louder than the calm sea and every noise at that moment. (dive.stet, crossing.stet)
- A note's rays start where the whale was when it sang. They never pass through the seabed, and a ray arrives if and only if it gets within earshot of the listener. (rays.stet, dive.stet)

## What's only tested

- The numbers that those rules are given: how a ray bends and so what it meets, how long it takes, how faint it gets, how loud each noise is, and where the whale is in its dive. The bending is compared with Snell's law.
- That a whole song can get over every crossing. That's tried with three songs: all low, all high and mixed.
- That the frame rate doesn't change when held notes are sung, the reason that's given for each lost note, the hints, and links to songs.
- The page itself: keys, touch, pausing, the scores and figures, a whole journey, and which notes are sent to the speaker. The canvas is checked at chosen pixels, for the whales, a note's path, the faint rays, the hoop, the hints, the ridge and a ship.

No test covers how the synthesizer sounds, the drawing of the squall, the ice or the final panorama, or the reduced-motion setting.

## The code

| In site/src | What it has |
|-|-|
| rules/ | Songs, rays, noise, dives and the journey, with no vars or views. atlantic.stet has the five crossings |
| paint/ | The canvas |
| sound/ | The synthesizer, behind a port that tests can listen to |
| game.stet | The state and the clock. The files beside it are the views, and what they need |

The page uses Stet's look, icons, dialog, toasts and tooltips. It leaves out three parts that might have fitted. widgets/shortcuts hears a key's press but not its release, and singing needs both. extra/data_table is for sorting and filtering, and the finale's five crossings are a list in a fixed order. extra/zoomable would take the presses on the sea that sing.
