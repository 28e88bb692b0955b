# Reviews

Every bug below has since been fixed, and every question settled. README.md has today's rules. The
females now keep to the water, so in the seeded night Ivy is elsewhere on beat 73, and reeds screen
that beat's call from her.

## 2027-01-08, at 529420b

One bug was found. It isn't in "Call him over".

### Bug: a call that a female heard sung over turns "clear", and she turns toward that male

**Input.** A night with five or more males of about one size, such as twelve tadpoles raised alike.
Put this under the key `pond` in localStorage, reload, press "Begin the chorus", press Ivy, and watch
her ranking. It showed on 29 nights of 30 with such a chorus.

    {"opening":{"spring":[
      {"id":0,"name":"Alder","traits":{},"size":76,"emerged_on":60},
      {"id":1,"name":"Barley","traits":{},"size":76,"emerged_on":60},
      {"id":2,"name":"Basil","traits":{},"size":76,"emerged_on":60},
      {"id":3,"name":"Bertie","traits":{},"size":76,"emerged_on":60},
      {"id":4,"name":"Bramble","traits":{},"size":76,"emerged_on":60}]}}

On one such night in Chromium, Barley called on beats 132 to 135 and Basil on 134 to 137, and Ivy
heard both. Basil didn't call again until beat 150.

**The right answer.** Basil is "sung over" for as long as she goes by that call, which is until beat
150. README.md says that she likes a clear call, that her liking adds up his calls of the last bar,
and that "he's marked as sung over, or puffed, if any of those calls was".

**What the page did.** For two beats that same call was "clear". He went to the top, and she turned
from Bramble to him and back.

| Beat | Ivy's ranking | The list says |
|-|-|-|
| 147 | Bramble 53% clear, **Basil 15% sung over**, Alder 11% sung over | approaching Bramble |
| 148, 149 | **Basil 33% clear**, Bramble 30% clear, Barley 25% clear | approaching Basil |
| 150 | Bramble 53% clear, Basil 15% sung over, Alder 11% sung over | approaching Bramble |

**To repeat it exactly,** begin `Night(frogs_of([76, 76, 76, 76, 76]), first_six)` at once, and step it
with `Scenery {}` and `random.new(1)`. Male 2 calls on beats 73 to 76 and male 0 on 76 to 79. On beat
89 she hears no new call, yet male 0 goes from "15% sung over" to first place at "45% clear".

**How much it matters.** Each turn restarts the bar that she has to spend beside a male, so it costs
pairings. A wrong "clear" can also be frozen into the ranking that she chose by. The last column
compares the game with a scratch copy in which such a call stays sung over, on the same seeds.

| Chorus | Nights with a wrong "clear" | Times a female turned to such a male | Frozen wrong | Unpaired, and in the copy |
|-|-|-|-|-|
| The seven wild males | 2 of 100 | 0 | 0 | 0 and 0 of 600 |
| Twelve, from 24 to 85 mm | 5 of 30 | 3 | 0 | 2 and 2 of 180 |
| Five of 76 mm | 29 of 30 | 1,052 | 10 | 37 and 28 of 180 |
| Eight, from 60 to 70 mm | 30 of 30 | 957 | 8 | 34 and 28 of 180 |
| Twelve of 58 mm | 30 of 30 | 2,202 | 5 | 129 and 107 of 180 |

### For the owner to decide

- **A male can't be called to a pad that another has.** README.md says so, but the ticket disables the
  button only for his own pad. The good pads by the right bank are often taken. Pressing the frog on
  one also selects that frog, so the player has to move him, and then press the first male again.
- **A call made in a pause can't be taken back.** After calling Gus away from pad 9 in a pause, the
  button is disabled for pad 9, so he has to leave it once the night resumes.
- **A female follows a male who's hopping in silence.** Bruno last called from pad 13, and was called
  to pad 3. For two seconds Ivy swam west after him, and not toward the place of that call. She has
  always steered by where a male is, but the ticket says that she "goes by ear".

### Tried, with nothing found

- In the built page, in Chromium: calling a male over by mouse, finger and keys, at four sizes of
  window. Calling him at dusk and in a pause, and swapping two males in a pause.
- Twelve years of random presses, drags, calls and reloads. Each autumn's frogs and each dawn's six
  females were those of the next spring.
- Two tabs moving stones and ending seasons, Back to a page that another tab had left two years behind,
  a save cut short while the page was open, a full disk, and "New pond" with a second tab open.
- The proved rules, in tests that aren't committed: 400 nights of random calls, stones and reeds, in
  which 9,019 trips arrived silent and unspent, in 23 beats at most. And 400 summers of random moves
  and food, whose forecasts all came true.
- Three slips planted together in a scratch copy left all 142 claims proved: females who never hear
  the first male, every call counting as clear, and voices that carry across the whole pond. README.md
  now names those gaps.

Nobody listened to the sound, and no other browser was tried.

## 2027-01-08, a second look, at 2dc3730

This went where the review above didn't: the summer's controls, the feats, the score and the sound
as it comes out. Two bugs were found, the second of them small. The bug above is still open.

### Bug: a click on a tadpole that slips by a pixel changes his note, or loses him to the frost

**Input.** In any summer, before it starts, drag a tadpole to (400, 305), where he's heading for D5.
Drop a pinch at (520, 305), and start. Pause just after he has eaten, when he's at (498, 306) and
heading for A4. Click him, as if to read about him, and let the mouse slip one pixel to the left
while the button is down. Then skip to autumn.

**The right answer.** He ends as he does after a steady click, or very nearly. The player can't see
that he has been moved, and one pixel of water isn't the difference between A4 and the frost. No
written rule covers a slip, but the summer is all about aiming a tadpole at a note, and a click is
how he's picked out in the pond.

**What the page did,** in Chromium:

| The press | He's drawn at | The table then says | In autumn |
|-|-|-|-|
| A steady click | (498, 306) | A4, on time | a frog of 49 mm |
| A click that slips 1 pixel | (497, 306) | none, late | **lost** |
| An emulated finger that slips 2 pixels | (496, 306) | none, late | **lost** |
| The left arrow, which points to the shallows | (474, 306) | none, late | **lost** |

**How much it matters.** It doesn't take food. Three seconds into an untouched summer, such a click on
each of the twelve took one from D5 to E5, and another from D5 to C5. Over the first month of 30
untouched summers, in the rules alone, moving a tadpole one unit from where he was swimming changed
his forecast in 1,026 of 4,320 tries, and 85 of those made him late. The table and the keyboard do
show the change at once, but nothing shows where he used to live, so it's hard to undo.

### Bug: in the score, a clashing call turns clear just before it scrolls off

This looks like the bug in the ranking above, but it's in another place, and changes nothing in the
night.

**Input.** Open the save of five 76 mm males above, begin the chorus, and watch the left end of the
score, without moving any reeds or changing pads. To repeat it exactly, step that review's seeded
night until `chorus.now` is 142, and listen from pad 7.

**The right answer.** A call that was sung over stays "clashing" for as long as it's shown. In the
seeded night, male 2 began on beat 73 and male 0 on beat 76, so male 0's call clashes, and 6 of the
score's 20 calls are clear, which is 30%.

**What the page did.** In one night in Chromium, 31 red marks lost their red while they were still in
the score. In the seeded night, male 0's call counts as clear for three beats, which makes 7 of 20, or
35%. The share of clear calls was too high at some time on all 30 nights tried, by up to 20 points.
With the wild males it's 2 points at most.

### For the owner to decide

- **"Clockwork" and "What a racket" go by what each male heard, and the notebook doesn't say so.** Two
  rivals out of each other's earshot can clash all night without it counting. Twelve males from 23 to
  90 mm earned "under 5% of the calls sung over" on a night when 200 of the 722 calls clashed at pad 7,
  where the player begins. A brood of nine peepers and three ribbiters missed "more than half" on 3
  nights of 30, though 90% or more clashed there.
- **Females swim over dry land.** They go straight for a male, and so leave the stream and cross the
  bank. On three first nights, 16 of the 18 did, for up to 17 beats. They do pair in the water.
- **The stream is called dry land.** Pressing it in summer, at (915, 515), says "That's dry land. Drop
  food on the water."
- **Twelve boomers together clip a little.** Their opening chord, heard from pad 11, peaked at 1.07 of
  full scale, with under 50 samples over in eight seconds. The wild males peaked at 0.80.

### Tried, with nothing found

All of this was in the built page, in Chromium.

- 62 seasons of random drags, presses, keys, sorting and calling over, on a fast clock, with eight new
  ponds among them. After each of 2,300 steps, the tables agreed with the frogs, hearts, beads and
  marks that were drawn, and every seated male had a perch to himself.
- Sorting each column of the males and the tadpoles both ways, and keeping the focus on a row as it
  moves. Ending a night and starting a summer by keys, closing each dialog, and holding Enter on a
  tadpole.
- Summer and dusk on an upright and a sideways phone, with favorites at both ends of the keyboard.
- Recording seven choruses for clipping, and muting and unmuting 160 times, which leaked no echo.
- Moving reeds after the save was cut short, which saved the right year again. Storage that's blocked,
  cleared or refuses every write, the last of which gets a notice.

Nobody listened to the sound, and no other browser or real finger was tried.
