# Reviews

## 2027-01-08, at 529420b

One bug was found. It isn't in "Call him over".

### Bug: a call that a female heard sung over turns "clear", and she turns toward that male

**Input.** A night with five or more males of about one size, such as twelve tadpoles raised alike.
Put this under the key `pond` in localStorage, reload, press "Begin the chorus", press Ivy, and watch
her ranking. It showed on 29 nights of 30 with such a chorus.

    {"opening":{"spring":[
      {"id":0,"name":"Alder","traits":{},"size":76,"emerged_on":60},
      {"id":1,"name":"Barley","traits":{},"size":76,"emerged_on":60},
      {"id":2,"name":"Basil","traits":{},"size":76,"emerged_on":60},
      {"id":3,"name":"Bertie","traits":{},"size":76,"emerged_on":60},
      {"id":4,"name":"Bramble","traits":{},"size":76,"emerged_on":60}]}}

On one such night in Chromium, Barley called on beats 132 to 135 and Basil on 134 to 137, and Ivy
heard both. Basil didn't call again until beat 150.

**The right answer.** Basil is "sung over" for as long as she goes by that call, which is until beat
150. README.md says that she likes a clear call, that her liking adds up his calls of the last bar,
and that "he's marked as sung over, or puffed, if any of those calls was".

**What the page did.** For two beats that same call was "clear". He went to the top, and she turned
from Bramble to him and back.

| Beat | Ivy's ranking | The list says |
|-|-|-|
| 147 | Bramble 53% clear, **Basil 15% sung over**, Alder 11% sung over | approaching Bramble |
| 148, 149 | **Basil 33% clear**, Bramble 30% clear, Barley 25% clear | approaching Basil |
| 150 | Bramble 53% clear, Basil 15% sung over, Alder 11% sung over | approaching Bramble |

**To repeat it exactly,** begin `Night(frogs_of([76, 76, 76, 76, 76]), first_six)` at once, and step it
with `Scenery {}` and `random.new(1)`. Male 2 calls on beats 73 to 76 and male 0 on 76 to 79. On beat
89 she hears no new call, yet male 0 goes from "15% sung over" to first place at "45% clear".

**How much it matters.** Each turn restarts the bar that she has to spend beside a male, so it costs
pairings. A wrong "clear" can also be frozen into the ranking that she chose by. The last column
compares the game with a scratch copy in which such a call stays sung over, on the same seeds.

| Chorus | Nights with a wrong "clear" | Times a female turned to such a male | Frozen wrong | Unpaired, and in the copy |
|-|-|-|-|-|
| The seven wild males | 2 of 100 | 0 | 0 | 0 and 0 of 600 |
| Twelve, from 24 to 85 mm | 5 of 30 | 3 | 0 | 2 and 2 of 180 |
| Five of 76 mm | 29 of 30 | 1,052 | 10 | 37 and 28 of 180 |
| Eight, from 60 to 70 mm | 30 of 30 | 957 | 8 | 34 and 28 of 180 |
| Twelve of 58 mm | 30 of 30 | 2,202 | 5 | 129 and 107 of 180 |

### For the owner to decide

- **A male can't be called to a pad that another has.** README.md says so, but the ticket disables the
  button only for his own pad. The good pads by the right bank are often taken. Pressing the frog on
  one also selects that frog, so the player has to move him, and then press the first male again.
- **A call made in a pause can't be taken back.** After calling Gus away from pad 9 in a pause, the
  button is disabled for pad 9, so he has to leave it once the night resumes.
- **A female follows a male who's hopping in silence.** Bruno last called from pad 13, and was called
  to pad 3. For two seconds Ivy swam west after him, and not toward the place of that call. She has
  always steered by where a male is, but the ticket says that she "goes by ear".

### Tried, with nothing found

- In the built page, in Chromium: calling a male over by mouse, finger and keys, at four sizes of
  window. Calling him at dusk and in a pause, and swapping two males in a pause.
- Twelve years of random presses, drags, calls and reloads. Each autumn's frogs and each dawn's six
  females were those of the next spring.
- Two tabs moving stones and ending seasons, Back to a page that another tab had left two years behind,
  a save cut short while the page was open, a full disk, and "New pond" with a second tab open.
- The proved rules, in tests that aren't committed: 400 nights of random calls, stones and reeds, in
  which 9,019 trips arrived silent and unspent, in 23 beats at most. And 400 summers of random moves
  and food, whose forecasts all came true.
- Three slips planted together in a scratch copy left all 142 claims proved: females who never hear
  the first male, every call counting as clear, and voices that carry across the whole pond. README.md
  now names those gaps.

Nobody listened to the sound, and no other browser was tried.
