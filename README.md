# A Million Footsteps

An instrument in a web page. Each pilgrim who steps onto a floating bridge makes one wooden knock, and a crowd that crosses fast enough becomes a note. You have a million of them, and the gray river brightens as they arrive.

    stet run --watch    # serves it on port 8080 of this machine

It's written in Stet, whose pages are experimental. It has been tried only in Chromium.

## Playing it

| To | Do this |
|-|-|
| Open a gate | Hold **A S D F G H J K**, or a key on the screen. If no gate is open, pressing on a bridge works too |
| Thicken or thin the stream | Slide the pointer or a finger up or down the picture. **↑ ↓** move by a semitone, and **Page Up** and **Page Down** by an octave |
| Leave gates open | Press **Space** or **Prop open**. Each press then opens or shuts a gate |
| Shut them all | Press **Escape** |
| Hear what it can do | Press **Listen**, for a one-minute piece that spends real pilgrims |

Hold A and G to hear two against three, and slide up until it's a perfect fifth. The gates make a major scale in just intonation, and the first lets through from 1 to 512 pilgrims a second. A three-note chord at 256 lasts about 17 minutes. All eight gates at the top take under three.

## The rules that it keeps

The pilgrims are counted on the audio thread, by the same code that makes the sound. The page shows a copy of that count.

**Proved,** by the claims in `tuning`, `bridge`, `pilgrimage` and `daylight`, for every call that returns:

- Those waiting, crossing and arrived always total a million.
- Everyone who leaves the near bank makes one footfall, at an open gate, and nothing else makes one.
- Until only the last pilgrim is left, an open gate lets people on evenly and at exactly its rate. In any second at a steady pace, the number who step on is less than one away from that rate, and the fraction is carried over.
- The gates' rates are exactly 9:8, 5:4, 4:3, 3:2, 5:3, 15:8 and 2:1 to the first one's, at every pace.
- Nobody is jostled or falls. People on a bridge keep their distance, never stop or overtake, and leave only by the far end.
- The last pilgrim can't step on until all of the others have arrived, and the daylight is then full. It never dims as more arrive.

**Only tested:**

- That footfalls become the right sound: one knock for each, silence without them, a pitch equal to the count, and no clipping. `test/listen.mjs` counts the pulses in the built page's real audio, and compares them with its tally. These checks come before the echo, which only repeats the footfalls.
- That the bridges stay in step with each other, and that the last pilgrim does get across. `slow/million.mjs` plays the whole million in real time, and is run by hand.
- The controls, the figures, the cards and the picture. Page tests run without sound, on the page's own clock.

## What was decided here

- A gate that breaks a silence sounds at once, unless someone stepped on in the last thirtieth of a second or so. One that joins other gates waits for its beat, so a short tap at a slow pace may let nobody through.
- A thicker stream walks faster, so that everyone has room. The last pilgrim always strolls.
- The gates shut when one pilgrim is left, so that the last footfall takes a press of its own. They also shut when the tab is hidden.
- Everyone on a bridge is drawn. In a large crowd on a bank, one figure stands for many.
- A key's rate has no decimal places when it's exactly whole, and is otherwise rounded.
- Each tab has its own million. A reload keeps the count, and those who were crossing have then arrived.
- If the browser can't make sound, as on a site without https, the page says so and plays in silence.
- If the device asks for reduced motion, the flicker, the grain and the water are still.

## The code

All of it is in site/src.

| Part | Files |
|-|-|
| The rules | `tuning`, `bridge`, `pilgrimage`, `daylight`, `dial` |
| The sound | `timber`, `instrument`, `speakers`, `score` |
| The words | `harmony`, `story` |
| The state | `hands`, `controls`, `performance`, `recital` |
| The views | `app`, `picture` and `scenery/`, `keyboard`, `gauge`, `cards`, `subtitle` |

It uses Stet's look and its dialog. It leaves out widgets/shortcuts, which runs a command when a key goes down, since a gate has to know when its key comes up too.

    stet prove --thorough
    stet test --thorough --scripts
