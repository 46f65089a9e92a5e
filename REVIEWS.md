# Reviews

## 2027-01-08, of commit 1ebe487

I found one bug, and have five questions for the owner.

**Tried in Chromium,** with real keys and clicks: recording and looping, twice over; the loop's buttons as they become disabled; keys and Escape in the Begin again dialog; a key pressed just as that's confirmed; a 30-second phrase of all eight gates at 512, on a phone's screen too; Listen over a loop; a reload; a loop and propped gates running the crowd out; the last crossing; the phrase after Begin again; and a busy or hidden page with no sound. The tally always totaled a million.

**Tried through the instrument:** each bridge's loudness in tunes and changing chords over a loop, a loop that starts under a held chord, and a search for the loudest solo and duet. No solo that I found passed 0.78. I didn't listen, or try several tabs, touch or another browser.

### Bug: a duet clips

**Input.** On a new device, record the second list below, press Escape, and let the echo die. Then press P and K together, and keep K held while setting the paces of the first list on the gauge. Each entry is the keys, the pace in hundredths, and how many ticks it lasts, as in `speakers.tests`. Every chord and pace lasts a tenth of a second or more.

    phrase: Phrase = [
      ("k", 24747, 59), ("k", 12521, 45), ("k", 14182, 43), ("k", 11172, 39), ("k", 3953, 42),
      ("k", 9872, 39), ("k", 27300, 38), ("k", 17531, 62), ("k", 7580, 48), ("k", 9025, 39),
      ("k", 13344, 42), ("k", 19707, 41), ("k", 13912, 42), ("k", 1941, 38),
    ]
    looped: Phrase = [
      ("sfh", 9942, 39), ("asdfhj", 3194, 41), ("j", 15074, 68), ("fh", 2189, 40), ("", 30416, 14),
      ("fghj", 6224, 38), ("adfghj", 11785, 38), ("dfhj", 8571, 47), ("dhj", 24824, 38),
      ("fj", 4721, 41), ("dghj", 6864, 38), ("j", 30014, 46), ("sdfghj", 2774, 50),
      ("ghj", 10440, 40), ("sdfghj", 2186, 38),
    ]
    expect peak_at_the_speakers(phrase, looped: looped) < 1.0

**The right answer** is a peak under 1. README.md says that no sample at the speakers may reach 1, echo included, and the loop's ticket said "with two paces as with one".

**What it did.** That test gives 1.037. The built page in Chromium gave **1.040**, with four samples of 1 or more in the right speaker, 1.6 seconds after P. There it had real key and mouse events and its own audio thread and echo, in an OfflineAudioContext so that each event fell on its tick. Another duet reached 1.047, with only the keyboard's semitones and a change about every twentieth of a second.

A player is very unlikely to meet this by chance. I found it by choosing one chord after another, for each player on separate bridges, to add the most to one chosen sample. That took a few minutes and was still gaining, so 1.047 isn't the worst.

### For the owner to decide

Each of these looks deliberate, or follows from a rule that was asked for, but could hurt a player.

1. **Should Space press Record again after a mouse has clicked it?** Finish a phrase by clicking Record, press Space to prop a gate open, and tap D. Nothing is propped: the loop stops and a new recording begins. Thirty seconds later my walk had been replaced for good by a phrase of one knock. Space presses whichever button has the focus, though README.md and the Prop open button say only that it props.
2. **Should a phrase lose its first knock after the first round?** At a pace of 2, press R, hold A for 0.2 seconds, rest for 0.8, hold G for 0.75, and press R before letting go. The page says 4 pilgrims. A sounds in the first round and never again, so later rounds spend 3. At the join, A counts as joining G, and waits for a beat that doesn't come in time.
3. **Should the loop's first knock follow what I'm holding?** Hold S F H at 256, and start the walk with P. Its first knock is 11.4 dB softer than I played it, where in the next round it's 5.4. It's 8.4 under one held gate, and 13.8 under six. At a walk, the brief softer tread takes a whole beat. The ticket asks for 6 dB at most, and the same in every round.
4. **Should a quick tune be softer over the loop?** Play S F H F at 256 over the chord, with no gaps. By the quarter second, F is 0.7 dB softer than with no loop at four notes a second, 1.0 at eight, and up to 1.5 at twelve. A loop that changes chord eight times a second is up to 6.5 dB softer than I played it. The softer tread was allowed, but it takes both past the ticket's figures.
5. **Should a slow press on one of the loop's bridges be silent so often?** Over the chord, set the pace to 2 and hold A for 0.4 seconds. In 37 of 50 tries, the loop's A stopped and nobody stepped on for me. README.md gives this as a limit.

## 2027-01-08, a second review, of commit f049c5a

I looked where the first review didn't, and found two bugs. I have two more questions for the owner. The code hasn't changed, so the first review's bug and questions still stand.

**Tried in the built page in Chromium:** one to three emulated fingers on the keys, buttons, gauge, bridges and caption; several tabs, and two windows playing at once; a frozen tab; leaving the page and coming Back; recording, Listen and Begin again while the sound is paused; Space and a held Enter at Begin again; fifteen window sizes, before and during a chord; forced colors; and a restart of the browser's graphics. A loop of three minutes and forty rounds of Begin again added about 1 MB to the page's heap. In 6,240 random steps of keys, mouse and fingers, with and without sound and often at the last pilgrim, no gate stuck, nothing panicked, and the tally always totaled a million.

I didn't listen, measure loudness again, or try a real touch screen, a screen reader or another browser.

### Bug 1: Prop open does nothing while a finger holds a key

**Input.** On a touch screen, at 390 × 800 or 1024 × 768, tap Begin. Hold the keys A and G with two fingers, tap **Prop open** with a third, and lift all three.

**The right answer** is that A and G go on sounding, and Prop open is lit. README.md says to press "Space or Prop open" to leave gates open, and Space props what's held. A phone has no Space.

**What it did.** The tap was ignored, the button stayed unlit, and both gates shut as the fingers lifted. It's the same with one key held, for presses from 30 milliseconds to a second. **Pace held**, **Listen** and **Begin again** are ignored too while a finger is on a key, so a held pace can't be freed by its button during a note. Record does work then. Prop open and Pace held work once every other finger is lifted.

### Bug 2: the pilgrims vanish from the picture after the browser's graphics restart

**Input.** Open the page with 400,000 arrived, in a Chromium that draws canvases on the GPU, and press Go on. Restart its graphics, as a driver's reset would, and then hold G at a pace of 256. I used the flags `--enable-gpu --use-gl=angle --use-angle=swiftshader --ignore-gpu-blocklist --enable-gpu-rasterization`, and the DevTools command `Browser.crashGpuProcess`. The browser sent `contextlost` and then `contextrestored` to all four canvases.

**The right answer** is the picture as it was, once the browser has given the canvases back. README.md says that everyone on a bridge is drawn, and SPEC.md that the far bank fills.

**What it did.** The sky, the water and both crowds went, leaving bare bridges on black. The landscape came back when the daylight next changed, but the people didn't. With 596,086 waiting, 445 crossing and 403,469 arrived, the near bank and G's bridge were empty, and the far bank had only a few new specks. At a pixel ratio of 2, the bridges were also drawn at half size in the top left corner, away from their keys. Changing tabs and Begin again didn't bring the people back, and resizing the window did. The sound and the count went on.

### For the owner to decide

6. **Should a finger that's holding a bridge set the pace while another slides?** Hold a bridge at the height of 4, and slide a second finger up the picture to 256. Then move each sideways by a pixel in turn, as resting fingers do. The pace went 256, 4, 256, 4, 256, so the note leaps by six octaves. The page invites this, since a second press on the picture bends the note and opens no gate.
7. **Should an old tab be able to replace the device's count without a warning?** This follows the ticket, and works both ways. With 3,078 gone in one window, I closed it, and confirmed Begin again in another that showed 743. The dialog didn't mention the further count, and a new tab then had the whole million waiting. The other way, I began again and let two step on. One tap in a tab from the earlier journey put the device's count back to 3,674, and the new journey isn't kept until it passes that. A million can take hours.
