# A Million Footsteps

This is a musical instrument in a web page, for hearing a rhythm turn into a chord. Each pilgrim who steps onto a floating bridge makes one wooden knock, and a crowd that crosses fast enough becomes a note. You have a million pilgrims to play with, and the gray river brightens as they arrive.

## Turn two against three into a fifth

The page is written in Stet, whose pages are experimental, and it has been tried only in Chromium. To start it, run this in the project's folder:

    stet run --watch

1. Turn your sound on, open http://127.0.0.1:8080, and click **Begin**.
2. Move the pointer over the picture, until it's level with the 2 on the gauge at the right.
3. Hold down **A** and **G**. Their keys read 2 and 3 a second, and the caption says "2 against 3: footsteps".
4. Keep holding them, and slide the pointer slowly up to the 256. The knocks blur into a hum, and then into two notes. The keys now read 256 and 384, and the caption says "2 against 3: a perfect fifth".
5. Slide back down, and you'll hear the feet inside the chord.

To hear more of what it can do, press **Listen**.

## What's proved, and what's only tested

Stet proves these for every way of playing:

- Those waiting, crossing and arrived always total a million.
- Everyone who leaves the near bank makes one footfall, at an open gate, and nothing else makes one. Each footfall strikes its own bridge's planks once, and nothing else strikes them. The instrument is exactly silent until somebody steps on.
- The gates are always in tune. At every pace, their rates are exactly 9:8, 5:4, 4:3, 3:2, 5:3, 15:8 and 2:1 to the first one's, which is a major scale in just intonation.
- Nobody is jostled or falls. On every bridge, people keep their distance, never stop or overtake, and leave only by the far end, within 16 seconds.
- The daylight never dims as more arrive.
- Making the sound never panics.

In the rules below, what follows the word **Proved** in a paragraph is proved too, unless it says otherwise. That covers the timing of the footfalls, recording and looping, the last pilgrim, and parts of the pace, the loudness and the saved count. Some of it is proved of one part of the instrument, and only tested of the whole: a footfall's exact time, the loop's rates, recording and its two buttons, and the levels.

Everything else is only tested. That includes the sound that a footfall becomes, its echo, what the keys and fingers do, all that the page shows, and that a browser with no sound keeps time. Touch screens have only been emulated, and nothing checks that the timber or the echo sounds good. None of the rules relies on a check at run time.

## The rules

There are two *players*, you and the loop. Each has their own open gates, their own beat, and their own *pace*, which is how many a second the first gate lets through. Time goes in *ticks*, of which there are 375 a second.

### The controls

| To | Do this |
|-|-|
| Open a gate | Hold **A S D F G H J K**, or a key on the screen. If you have no gate open, pressing on a bridge works too. |
| Thicken or thin the stream | Slide the pointer or a finger up or down the picture. **↑** and **↓** move by a semitone, and **Page Up** and **Page Down** by an octave. |
| Set the pace without opening a gate | Press or drag the gauge. |
| Leave gates open | Press **Space** or **Prop open**. Each press of a key then opens or shuts its gate. |
| Record a phrase, and loop it | Press **R** or **Record**, play, and press it again. |
| Stop the loop, or start it from the top | Press **P** or **Play loop**. |
| Shut every gate | Press **Escape**, or hide the tab. |
| Hear the recital | Press **Listen**. It's a one-minute piece that spends real pilgrims, and opening a gate takes over from it. |

- One tap, click or press of Space works one control, once. Only a mouse's main button opens a gate, presses a button, or holds or frees the pace.
- **Space** props, whatever you last clicked or tapped. It presses a button only if you've moved to that button with Tab since, or it's an answer to Begin again. On a gate's key it always props. **Enter** presses whichever button has the focus, even from a click.
- The keys, **Record** and **Play loop** act as they go down. While another finger is down, **Prop open** acts as it's touched, so that two fingers can hold a chord, a third can prop it, and all can lift together. Every other button takes a tap beside other fingers too, and does what a click does. It waits for the finger to lift, and does nothing if that has slid off.
- If the window loses the focus, the gates that you're holding shut. Those that you're holding by their letters also shut as Command comes up, since a Mac doesn't report a key that's let go while it's down. Propped gates and the loop go on.

### The pace

- The pace runs from 1 to 512. A three-note chord at 256 spends the million in about 17 minutes, and all eight gates at the top take under three.
- The page opens with the pace *free*, so that it follows the pointer over the picture.
- A pace that's set on the gauge, or by the arrow or Page keys, is *held*. Those work before Begin, and do nothing during Listen. **Pace held** shows until the pace is freed, by that button, a press on the picture, Listen or a confirmed Begin again. Escape doesn't free it.
- A mouse can play a tune at a held pace, even if it passes over the picture or is dragged up from a key. **Proved:** a pointer's move leaves a held pace alone, unless that pointer is dragging the gauge. Knowing when a drag begins and ends is only tested.
- Of the fingers on the picture or its gauge, only the last to get there sets the pace. One that's dragged up from a key gets there as it crosses the edge, but doesn't take a held pace from a finger on the gauge. An earlier finger keeps its gate, and has lost the pace until it's lifted, even if the later one lifts first. The mouse neither takes the pace from a finger nor loses it to one. **Proved:** a finger that has lost the pace doesn't change it by moving. Knowing which fingers have lost it is only tested.

### The footfalls

- **Proved:** until only the last pilgrim is left, an open gate lets people on evenly and at exactly its rate, apart from a missed beat. At a steady pace, its footfalls are exactly a beat apart, and the number in any second is less than one away from the rate, whatever the other gates do. Each player's beats stay in step.
- **Proved:** when you change the pace of a sounding gate, its rate stays between the old one and the new. That it gets to the new one is only tested.
- A gate that breaks its own player's silence sounds at once. For the loop, that's after every rest, however short. For you, it's unless you sent someone on in the last thirtieth of a second or so. A gate that joins others waits for its player's beat, so a short tap at a slow pace may let nobody through.
- If you take one of the loop's bridges, it goes back to the loop on the loop's next beat after you let go. **Proved:** you win any bridge that you both want, and it goes at your rate.
- A beat is *missed* if it finds no room on its bridge, which can happen when you take that from the loop, or the loop gets it back or reopens it. A bridge needs up to a thirtieth of a second to clear, and as much as 35 milliseconds at under 1.4 a second. **Proved:** only the first beat is missed, and none is if Record has never been used. There's room for any beat once 12 whole ticks have passed without a footfall.
- A shut bridge keeps the pace of the player who last used it, until the loop stops.

### The loop

- **Record** stops any loop, and starts recording as soon as you have a gate open. A second press finishes, and so does reaching 30 seconds. The new phrase replaces the old one, and loops at once. A recording that's under half a second, or never started, is dropped, and leaves the old phrase stopped. **Proved:** a recording holds your gates and pace at each tick from the first open gate, and the count of those who stepped on. Only a finished one, of half a second to 30 seconds, replaces the phrase.
- The loop spends real pilgrims. **Proved:** every round is exactly as long as the phrase, and asks for the same gates and paces at the same ticks, whatever you play and however the sound is divided into blocks. It's only tested that a gate that's open at both ends of the phrase runs evenly across the join.
- Escape, hiding the tab, Listen and pressing Begin again each stop the loop, drop an unfinished recording and keep the phrase. Record or Play loop ends Listen.
- Both buttons are disabled before Begin, and once one pilgrim is left. **Play loop** also does nothing, and is disabled, without a phrase or while Record is on.
- The loop's keys are lit in blue, and read its rate. The gauge stays yours. The caption describes your gates, or else the loop's, and there's none while the loop rests and you have no gate open.

### Loudness

Loudness here is that of a bridge's own sound, before the echo, over a quarter of a second. It goes by the gates and their beats, and never by the sound.

- A player's pilgrims tread more softly the more gates that player has open. The loop's count includes any that you've taken from it.
- No two of your pilgrims tread alike, and at a walk they differ by up to 5 dB. The loop's all tread alike, so that it's as loud in one round as in the next.
- While the loop is playing, its rests included, your tune is on top. One gate of yours is 0.45 dB softer than with no loop, two are 2.8 dB softer, and all eight are 5.1 dB softer. The loop is never louder than you played it, and is up to 5.9 dB softer. **Proved:** neither player's level is above a solo's with as many gates. Apart from the softer tread, it's less than 6 dB below, and about half a dB at most for one gate of yours. The solo's own level is only tested.
- **Proved:** while the loop is playing, each player's level follows their own gates and beat, and not the other's, apart from the softer tread as it starts. So if you take one of the loop's bridges, its others stay as they were.
- The *softer tread* lasts about a hundredth of a second, and keeps two chords that meet from driving the limiter hard. While the loop is playing, it comes to a player who changes gates just after a beat. It also comes to the loop if that starts on your heels, and to you just after the loop stops. When it comes and how long it lasts are only tested.
- A *limiter* keeps every sample at the speakers under 1, whatever is played, echo included. A sample of up to 0.9 goes through unchanged, to within 0.0001 and with no delay, and silence is exact. A louder one is rounded off to under 0.99. **Proved:** every point of its curve is between -1 and 1, and those from -0.9 to 0.9 leave a sample as it is. That all of the sound goes through that curve, and what the browser does between its points, are only tested.

### The last pilgrim

- When one pilgrim is left, your gates shut, so that the last footfall takes a press of its own. An early press that's held or propped sends him once the rest have landed.
- **Proved:** the loop then stops, a recording is dropped, and the loop never sends him. He can't step on until all of the others have arrived, you have a gate open, and the page says that it was opened for him. A press that then breaks the silence lets him on at once, and he strolls at any pace, in full daylight.

### Keeping the count

- A new tab starts from the device's count, and those who were crossing have then arrived. If that count is missing, unreadable or impossible, the tab starts afresh.
- A tab that's open, or is reloaded, keeps its own count, whatever other tabs do. Opening, reloading or closing a tab never changes the device's.
- Whenever someone steps on, that tab's count becomes the device's if it's further on. Only a confirmed **Begin again** lowers the device's count, to none. **Proved:** Begin again waits for a yes, and without one, a tab writes the device's count only over a lower or unusable one that it has just read. That it does write, and when, is only tested.
- If the browser refuses storage, the page still plays.

### The page

- Everyone on a bridge is drawn. In a large crowd on a bank, one figure stands for many.
- A key's rate has no decimal places when it's exactly whole, and is otherwise rounded.
- The caption says how to open a gate until 5,000 have arrived. The gauge is hidden once one pilgrim is left.
- **Pace held** is under the keys and not on the picture, where a second click would open a gate.
- In a short window, the first screen leaves out words to make room for its buttons.
- If the browser can't make sound, as on a site without https, the page says so and plays in silence. If it only pauses the sound, the page says that, and everyone stands still until it resumes.
- If the browser's graphics restart, the whole picture is painted again as soon as they're back.
- If the device asks for reduced motion, the flicker, the grain and the water are still.

## Limits

- A finger on a key before Begin starts the page, but a long first press may be silent.
- A pointer that moves over the Begin again question still sets a free pace.
- The keyboard sets whole semitones, and its keys go by position. On a keyboard that isn't QWERTY, the gates are the first eight keys of the middle row, whatever their letters, and R and P go by position too.
- Everyone walks faster as the pace rises, even on a bridge whose gate is shut, and drawn figures may overlap in a thick stream.
- A slow phrase that ends on a held note may lose its first knock after the first round. At the join, that gate counts as joining the held one.
- At a slow pace, a press on one of the loop's bridges is often silent. It shuts out the loop, and may end before anyone steps on for you.
- The figures for loudness are for steady notes. A quick tune, or a loop that changes chord quickly, is softer, and so is the loop's very first knock if it starts under your notes.
- The limiter roughens any peak that it rounds off, so don't raise the level. Searches for the worst run of chords and paces, timed to a few milliseconds, reached 0.83 before it with one player, and 1.05 with two. Few duets reach it.
- A reload forgets the phrase. A reload, or a closed tab, may also send back those who stepped on after the last frame.
- A browser has no lock on its storage. If two tabs save within a few milliseconds, the device may keep the lower count until the next step. A browser that's killed may lose its last minute of saves.
- **Begin again** in any tab clears the device's count, even one that's further on. A step in a tab from an earlier journey may bring that journey's count back.
- A tab that the browser duplicates or restores is taken for a reloaded one, and keeps its own count.

## For programmers

The pilgrims are counted, recorded and looped on the audio thread, by the same code that makes the sound. The page sends that the player's `Intent`, and shows a copy of its count. All of the code is in site/src.

| Part | Files |
|-|-|
| The rules | `tuning`, `pulse`, `bridge`, `pilgrimage`, `phrase`, `looper`, `daylight`, `dial` |
| The sound | `timber`, `balance`, `instrument`, `limiter`, `speakers`, `score` |
| The words | `harmony`, `story` |
| The input | `controls`, `space_bar`, `taps` |
| The state | `hands`, `pacing`, `recital`, `performance`, `saves` |
| The views | `app`, `picture` and `scenery/`, `keyboard`, `loop_deck`, `gauge`, `cards`, `subtitle` |

It uses Stet's look and its dialog. It leaves out widgets/shortcuts, which runs a command when a key goes down, since a gate has to know when its key comes up too, and R and P are handled beside the gates.

A change has to pass these two commands:

    stet prove --thorough
    stet test --thorough --scripts

The claims are beside the code that they're about, and in site/src/proofs. Those that stop short of the whole `Instrument` are on `Pilgrimage`, `Looper` and `Balance`. A browser with no sound runs the first two on the page's own clock, and so do the page tests. The compiler checks that only `speakers` and `performance` use the browser's sound, and that no markup loads any (package.stet).

The tests go on from where the proofs stop:

| What's tested | Where |
|-|-|
| Each gate's knocks, pitch and loudness, and the loop's timing | `timber.tests`, `balance.tests`, `instrument.tests` and `looper.tests` |
| The level before the limiter, which would hide one that had been raised | `level.tests` sweeps and draws chords, and `loudest.tests` has what searches have found. Both use the models in `speakers.tests`, and test/loudness.mjs listens to Chromium. |
| That the speakers get the instrument and its echo, and nothing else | test/listen.mjs, test/limiter.mjs and test/silence.mjs |
| The controls, with long drawn runs of presses | `controls.tests`, `hands.tests`, `pacing.tests`, `gauge.tests`, `space_bar.tests`, `taps.tests`, `loop_deck.tests`, test/fingers.mjs and test/keys.mjs |
| The real audio thread, with a page that's busy, hidden or reloaded | test/interruptions.mjs, test/looping.mjs and test/finale.mjs |
| The figures, the cards, the captions and the picture | The other page tests, and test/graphics.mjs |
| The saved count | `saves.tests` and test/storage.mjs |
| The whole million, in real time | slow/million.mjs, which is run by hand |
