# A Million Footsteps

An instrument in a web page. Each pilgrim who steps onto a floating bridge makes one wooden knock, and a crowd that crosses fast enough becomes a note. You have a million of them, and the gray river brightens as they arrive.

    stet run --watch    # serves it on port 8080 of this machine

It's written in Stet, whose pages are experimental. It has been tried only in Chromium.

## Playing it

| To | Do this |
|-|-|
| Open a gate | Hold **A S D F G H J K**, or a key on the screen. If you have no gate open, pressing on a bridge works too |
| Thicken or thin the stream | Slide the pointer or a finger up or down the picture. **↑ ↓** move by a semitone, and **Page Up** and **Page Down** by an octave |
| Set the pace for free | Press or drag the gauge at the right, which opens no gate. During Listen it does nothing |
| Let the pace follow the pointer again | Press **Pace held**, or press on the picture |
| Leave gates open | Press **Space** or **Prop open**. Each press of a key then opens or shuts its gate |
| Record a phrase, and loop it | Press **R** or **Record**, play, and press it again |
| Stop the loop, or start it from the top | Press **P** or **Play loop** |
| Shut every gate, and stop the loop | Press **Escape** |
| Hear what it can do | Press **Listen**, for a one-minute piece that spends real pilgrims |

Hold A and G to hear two against three, and slide up until it's a perfect fifth. The gates make a major scale in just intonation, and the first lets through from 1 to 512 pilgrims a second. A three-note chord at 256 lasts about 17 minutes. All eight gates at the top take under three.

A pace that's set on the gauge, or by the arrow or Page keys, is *held*. A pointer that only passes over then leaves it alone, and so does one that's dragged up from a key, so a mouse can play a tune. **Pace held** shows until the pace is freed, by that button, a press on the picture, Listen or a confirmed Begin again. Escape doesn't free it, and the page opens with it free.

Of the fingers on the picture or its gauge, only the last to get there sets the pace. An earlier one keeps its gate, and sets the pace no more until it has been lifted, even if the later one lifts first.

**Space** props, whatever you last clicked or tapped. It presses a button only if you've moved to that button with Tab since, or it's an answer to Begin again. On a gate's key it always props. **Enter** presses whichever button has the focus, even from a click.

On a touch screen, every button takes a tap while other fingers are down, and does what a click does. So two fingers can hold a chord while a third props it. One tap, click or press of Space works one control, once.

## The loop

- **Record** stops any loop, and starts recording as soon as you have a gate open. A second press finishes, and so does reaching 30 seconds. The phrase is your open gates and your pace at each moment. It replaces the old one, and loops at once.
- A recording that's under half a second, or never started, is dropped, and leaves the old phrase stopped. **Play loop** does nothing without a phrase, or while Record is on.
- The loop is a second player, with its own pace and its own beat, and it spends real pilgrims. A gate that breaks its own player's silence sounds at once, and one that joins waits for that player's beat. A gate that's open at both ends of the phrase runs evenly across the join.
- You win a bridge that you both want. It goes back to the loop on the loop's next beat after you let go. As it changes hands, it may miss one beat that comes too soon after its last footfall.
- Escape, hiding the tab, Listen and pressing Begin again each stop the loop, drop an unfinished recording and keep the phrase. Record or Play loop ends Listen.
- When one pilgrim is left, the loop stops and a recording is dropped. Both buttons are then disabled, as they are before Begin.
- The loop's keys are lit in blue, and read its rate. The gauge stays yours, and the caption describes your gates, or else the loop's.

While the loop is playing, its rests included, your tune is on top and the loop is steady under it. Apart from a brief softer tread as a player changes gates or the loop starts:

- Neither player's loudness follows what the other opens or shuts. If you take one of the loop's bridges, its others stay as they were.
- With one gate open, you're within half a dB of how loud you are with no loop. A chord of yours is softer than with no loop, by 2.8 dB for two gates and 5.1 dB for all eight.
- The loop is up to 5.9 dB softer than you played it, and is as loud in one round as in the next.
- Neither of you is louder than you would be alone.

Loudness here is that of a bridge's own sound, before the echo, over a quarter of a second.

## The limiter

Whatever is played, no sample at the speakers reaches 1, echo included. A sample of up to 0.9 goes through unchanged, to within 0.0001 and with no delay, and silence is exact. A louder one is rounded off to under 0.99. No solo that a search has found gets that loud, and few duets do.

## The rules that it keeps

The pilgrims are counted, recorded and looped on the audio thread, by the same code that makes the sound. The page shows a copy of that count. Time goes in *ticks*, of which there are 375 a second.

**Proved** of that code, by the claims in `tuning`, `pulse`, `bridge`, `pilgrimage`, `phrase`, `looper`, `timber`, `balance`, `instrument` and `daylight`:

- Those waiting, crossing and arrived always total a million.
- Everyone who leaves the near bank makes one footfall, at a gate that you or the loop has open, and nothing else makes one.
- Each footfall strikes its own bridge's planks once, and nothing else strikes them. The instrument is exactly silent until somebody steps on.
- Until only the last pilgrim is left, an open gate lets people on evenly and at exactly its rate, which is yours if you hold it, and otherwise the loop's. At a steady pace, its footfalls are exactly a beat apart, and the number in any second is less than one away from the rate, whatever the other gates do. When you change the pace of a sounding gate, its rate stays between the old one and the new. That it gets to the new one is only tested.
- The exception is a first beat that finds no room, which is missed. A bridge has room for any beat once 12 ticks, or 32 milliseconds, have passed without a footfall. If Record has never been used, no beat is missed.
- The gates' rates are exactly 9:8, 5:4, 4:3, 3:2, 5:3, 15:8 and 2:1 to the first one's, at every pace. Each player's beats stay in step.
- A recording holds your gates and pace at each tick from the first open gate, and the count of those who stepped on. The phrase is replaced only by a finished one, of half a second to 30 seconds.
- Every round is exactly as long as the phrase, and asks for the same gates and paces at the same ticks, whatever you play and however the sound is divided into blocks. That its beat runs evenly across the join is only tested.
- While the loop plays, each player has a level that follows their own gates and beat, and not the other's. The exception is the loop's first moment, which is softer if you've just sent someone on.
- That level is never above a solo's with as many gates. Apart from the softer tread at a change of gates, it's less than 6 dB below, and about half a dB at most for one gate of yours. These are only tested: the solo's own level, when the softer tread comes and how long it lasts, and that every round is as loud.
- Nobody is jostled or falls. On every bridge, people keep their distance, never stop or overtake, and leave only by the far end, within 16 seconds.
- The last pilgrim can't step on until all of the others have arrived, you have a gate open, and the page says that it was opened for him. So the loop never sends him, and it stops when he's the only one left. A press that then breaks the silence lets him on at once, and he strolls, in full daylight. That never dims as more arrive.
- Making the sound never panics.

Some of those are proved of one part of the instrument, and only tested of the whole: a footfall's exact time and the loop's rates (`Pilgrimage`), recording and its two buttons (`Looper`), and the levels (`Balance`). A browser with no sound runs the same parts on the page's own clock, and that it keeps time is only tested.

These are proved of the page, by the claims in `app`, `saves` and `controls`:

- "Begin again" waits for a yes.
- Without that yes, a tab writes the device's count only over a lower or unusable one that it has just read. That it does write, and when, is only tested.
- A pointer's move leaves a held pace alone, unless that pointer is dragging the gauge. Knowing when a drag begins and ends is only tested.
- A finger that has lost the pace to a later one doesn't change it by moving. Knowing which fingers have lost it is only tested.

It's proved of the limiter's curve, in `limiter`, that every point is between -1 and 1, and that those from -0.9 to 0.9 leave a sample as it is. That all of the sound goes through that curve, and what the browser does between its points, are only tested.

The compiler checks that only `speakers` and `performance` use the browser's sound, and that no markup loads any (package.stet).

**Only tested,** because the proofs stop here:

| Where a proof stops | What's tested beyond it |
|-|-|
| At a player's level. No claim says how hard one pilgrim's foot then strikes, or what samples that becomes | Every gate knocks on its beats, has a pitch equal to its count, and is heard in a chord. The knocks die away. Each bridge's own sound is measured by the quarter second, alone, over a loop and in one. See `timber.tests`, `balance.tests` and `instrument.tests` |
| At the instrument's samples | In Chromium, each sample that reaches the speakers is the instrument's plus its echo, and nothing else, as long as that's under 0.9. `test/listen.mjs` counts each gate's pulses there, and compares them with the tally. `test/silence.mjs` tries a browser that has no sound, or pauses it |
| At the limiter's curve | `test/limiter.mjs` sends sound of every loudness to the speakers in Chromium, and checks each sample. `speakers.tests` tries a duet that would reach 1.037, and comes out at 0.954 |
| At the level, which the limiter would hide if it were raised | These measure it before the limiter, where it has to stay under 1. `speakers.tests` works out the echo for every chord at each half octave, for drawn phrases, alone and over drawn loops, for a loop that starts and stops under a chord, and for the loudest chords and changes of chord that are known. `test/loudness.mjs` hears the loudest chord in Chromium, at 0.72, and then slides another over a loop of it |
| At the touch that the page sends | Page tests try the controls, with long runs of presses, on the page's own silent clock. They check that the gauge, the pace keys and "Pace held" open no gate. `controls.tests` presses Space after drawn runs of clicks, taps and Tabs, `keyboard.tests` taps every button beside another finger, and `gauge.tests` draws runs of three fingers. `test/fingers.mjs` lands and lifts several together. Touch has only been emulated. On the audio thread, `test/interruptions.mjs` tries a quick tap, a hidden tab and a reload, and `test/finale.mjs` that the last footfall takes a press of its own, even if the page is busy |
| At the commands that the page sends the looper | `looper.tests` times the loop's footfalls, alone and under a second player. `loop_deck.tests` tries the buttons, everything that stops the loop, and what the page shows. `test/looping.mjs` times ten rounds at the speakers while the page is busy, and `test/finale.mjs` lets a loop run the crowd out |
| At the count | Page tests read back the figures, the cards and the picture. `test/graphics.mjs` restarts Chromium's graphics, and compares every pixel a second after they're back. `saves.tests` plays, reloads and closes several tabs, and `test/storage.mjs` tries the real audio thread, and a browser that refuses storage. `slow/million.mjs` plays the whole million in real time, and is run by hand |

None of these rules relies on a check at run time. Nothing checks that the timber or the echo sounds good.

## Keeping the count

- A new tab starts from the device's count, and those who were crossing have then arrived. If that count is missing, unreadable or impossible, the tab starts afresh.
- Whenever someone steps on, that tab's count becomes the device's if it's further on.
- Only a confirmed **Begin again** lowers the device's count, to none. Opening, reloading or closing a tab never changes it.
- A tab that's open, or is reloaded, keeps its own count, whatever other tabs do.
- If the browser refuses storage, the page still plays.

## Limits

- A finger on a key before Begin starts the page, but a long first press may be silent.
- A pointer that moves over the Begin again question still sets a free pace.
- A reload forgets the phrase.
- A slow phrase that ends on a held note may lose its first knock after the first round. At the join, that gate counts as joining the held one, and waits for a beat.
- The loop's very first knock is softer if it starts under your notes.
- A quick tune, or a loop that changes chord quickly, is softer than the figures above, which are for steady notes.
- A slow press on one of the loop's bridges is often silent. It shuts out the loop, and may end before anyone steps on for you.
- A bridge needs up to a thirtieth of a second to clear, and as much as 35 milliseconds at under 1.4 a second. If you take it from the loop in that time, or the loop reopens it, the first beat is missed. So a short tap at a slow pace, on a bridge where the loop is playing a note, often lets nobody through.
- A reload, or a closed tab, may send back those who stepped on after the last frame.
- A gate that joins others waits for its beat, so a short tap at a slow pace may let nobody through.
- Everyone walks faster as the pace rises, even on a bridge whose gate is shut, and drawn figures may overlap in a thick stream. The last pilgrim always strolls.
- An early press that's held or propped sends the last pilgrim once the rest have landed.
- The keyboard sets whole semitones, and its keys go by position. On a keyboard that isn't QWERTY, the gates are the first eight keys of the middle row, whatever their letters, and R and P go by position too.
- A browser has no lock on its storage. If two tabs save within a few milliseconds, the device may keep the lower count until the next step. A browser that's killed may lose its last minute of saves.
- **Begin again** in any tab clears the device's count, even one that's further on. A step in a tab from an earlier journey may bring that journey's count back.
- A tab that the browser duplicates or restores is taken for a reloaded one, and keeps its own count.
- The limiter roughens any peak that it rounds off, so don't raise the level. Searches for the worst run of chords and paces, timed to a few milliseconds, reached 0.83 before it with one player, and 1.05 with two.

## What was decided here

- A gate that breaks your silence sounds at once, unless you sent someone on in the last thirtieth of a second or so. The loop starts its beat afresh after every rest, however short.
- A player's pilgrims tread more softly the more gates that player has open. The loop's count includes any that you've taken from it.
- One gate of yours gives way by 0.45 dB while the loop is playing, since a search found a duet that just reached 1 without that, before the limiter.
- While the loop is playing, a change of gates just after a beat softens that player's own tread for about a hundredth of a second, or two chords that met could drive the limiter hard. The loop also treads softly for a moment if it starts on your heels, and so do you just after it stops. That goes by the gates and beats, and not by the sound.
- No two of your pilgrims tread alike, and at a walk they differ by up to 5 dB, with or without a loop. The loop's all tread alike, or a slow phrase would be louder in one round than in another.
- A shut bridge keeps the pace of the player who last used it, until the loop stops.
- **Record** and **Play loop** act as they go down, so that a finger can press one while others hold keys. **Play loop** is disabled whenever it would do nothing.
- While another finger is down, **Prop open** acts as it's touched, so that all of the fingers can lift together. The other buttons, apart from the keys and the loop's, wait for the finger to lift, and do nothing if it has slid off.
- While the loop rests and you have no gate open, there's no caption.
- The gates shut when one pilgrim is left, so that the last footfall takes a press of its own. They also shut when the tab is hidden.
- A finger that's dragged up from a key gets to the picture as it crosses the edge. It doesn't take a held pace from a finger on the gauge. The mouse neither takes the pace from a finger nor loses it to one.
- The gauge works before Begin, as the pace keys do. Only a mouse's main button holds or frees the pace.
- **Pace held** is under the keys and not on the picture, where a second click would open a gate.
- Everyone on a bridge is drawn. In a large crowd on a bank, one figure stands for many.
- A key's rate has no decimal places when it's exactly whole, and is otherwise rounded.
- If the browser can't make sound, as on a site without https, the page says so and plays in silence. If it only pauses the sound, the page says that, and everyone stands still until it resumes.
- In a short window, the first screen leaves out words to make room for its buttons.
- If the browser's graphics restart, the whole picture is painted again as soon as they're back.
- If the device asks for reduced motion, the flicker, the grain and the water are still.

## The code

All of it is in site/src.

| Part | Files |
|-|-|
| The rules | `tuning`, `pulse`, `bridge`, `pilgrimage`, `phrase`, `looper`, `daylight`, `dial` |
| The sound | `timber`, `balance`, `instrument`, `limiter`, `speakers`, `score` |
| The words | `harmony`, `story` |
| The state | `hands`, `controls`, `taps`, `performance`, `saves`, `recital` |
| The views | `app`, `picture` and `scenery/`, `keyboard`, `loop_deck`, `gauge`, `cards`, `subtitle` |

It uses Stet's look and its dialog. It leaves out widgets/shortcuts, which runs a command when a key goes down, since a gate has to know when its key comes up too, and R and P are handled beside the gates.

    stet prove --thorough
    stet test --thorough --scripts
