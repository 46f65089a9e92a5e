# Reviews

## 2027-01-08, of commit 1ebe487

I found one bug, and have five questions for the owner.

**Tried in Chromium,** with real keys and clicks: recording and looping, twice over; the loop's buttons as they become disabled; keys and Escape in the Begin again dialog; a key pressed just as that's confirmed; a 30-second phrase of all eight gates at 512, on a phone's screen too; Listen over a loop; a reload; a loop and propped gates running the crowd out; the last crossing; the phrase after Begin again; and a busy or hidden page with no sound. The tally always totaled a million.

**Tried through the instrument:** each bridge's loudness in tunes and changing chords over a loop, a loop that starts under a held chord, and a search for the loudest solo and duet. No solo that I found passed 0.78. I didn't listen, or try several tabs, touch or another browser.

### Bug: a duet clips

**Input.** On a new device, record the second list below, press Escape, and let the echo die. Then press P and K together, and keep K held while setting the paces of the first list on the gauge. Each entry is the keys, the pace in hundredths, and how many ticks it lasts, as in `speakers.tests`. Every chord and pace lasts a tenth of a second or more.

    phrase: Phrase = [
      ("k", 24747, 59), ("k", 12521, 45), ("k", 14182, 43), ("k", 11172, 39), ("k", 3953, 42),
      ("k", 9872, 39), ("k", 27300, 38), ("k", 17531, 62), ("k", 7580, 48), ("k", 9025, 39),
      ("k", 13344, 42), ("k", 19707, 41), ("k", 13912, 42), ("k", 1941, 38),
    ]
    looped: Phrase = [
      ("sfh", 9942, 39), ("asdfhj", 3194, 41), ("j", 15074, 68), ("fh", 2189, 40), ("", 30416, 14),
      ("fghj", 6224, 38), ("adfghj", 11785, 38), ("dfhj", 8571, 47), ("dhj", 24824, 38),
      ("fj", 4721, 41), ("dghj", 6864, 38), ("j", 30014, 46), ("sdfghj", 2774, 50),
      ("ghj", 10440, 40), ("sdfghj", 2186, 38),
    ]
    expect peak_at_the_speakers(phrase, looped: looped) < 1.0

**The right answer** is a peak under 1. README.md says that no sample at the speakers may reach 1, echo included, and the loop's ticket said "with two paces as with one".

**What it did.** That test gives 1.037. The built page in Chromium gave **1.040**, with four samples of 1 or more in the right speaker, 1.6 seconds after P. There it had real key and mouse events and its own audio thread and echo, in an OfflineAudioContext so that each event fell on its tick. Another duet reached 1.047, with only the keyboard's semitones and a change about every twentieth of a second.

A player is very unlikely to meet this by chance. I found it by choosing one chord after another, for each player on separate bridges, to add the most to one chosen sample. That took a few minutes and was still gaining, so 1.047 isn't the worst.

### For the owner to decide

Each of these looks deliberate, or follows from a rule that was asked for, but could hurt a player.

1. **Should Space press Record again after a mouse has clicked it?** Finish a phrase by clicking Record, press Space to prop a gate open, and tap D. Nothing is propped: the loop stops and a new recording begins. Thirty seconds later my walk had been replaced for good by a phrase of one knock. Space presses whichever button has the focus, though README.md and the Prop open button say only that it props.
2. **Should a phrase lose its first knock after the first round?** At a pace of 2, press R, hold A for 0.2 seconds, rest for 0.8, hold G for 0.75, and press R before letting go. The page says 4 pilgrims. A sounds in the first round and never again, so later rounds spend 3. At the join, A counts as joining G, and waits for a beat that doesn't come in time.
3. **Should the loop's first knock follow what I'm holding?** Hold S F H at 256, and start the walk with P. Its first knock is 11.4 dB softer than I played it, where in the next round it's 5.4. It's 8.4 under one held gate, and 13.8 under six. At a walk, the brief softer tread takes a whole beat. The ticket asks for 6 dB at most, and the same in every round.
4. **Should a quick tune be softer over the loop?** Play S F H F at 256 over the chord, with no gaps. By the quarter second, F is 0.7 dB softer than with no loop at four notes a second, 1.0 at eight, and up to 1.5 at twelve. A loop that changes chord eight times a second is up to 6.5 dB softer than I played it. The softer tread was allowed, but it takes both past the ticket's figures.
5. **Should a slow press on one of the loop's bridges be silent so often?** Over the chord, set the pace to 2 and hold A for 0.4 seconds. In 37 of 50 tries, the loop's A stopped and nobody stepped on for me. README.md gives this as a limit.
