# The Biggest Voice Downstream

This page is a game in which you raise tadpoles into a frog chorus. A frog's size sets his pitch,
and each male looks for a gap among the rivals that he can hear, so the pond works out a rhythm of
its own. Females come up the stream to choose among the males, and you raise their sons. How you do
that decides how next spring will sound. Every sound is synthesized in the page.

## Play a first year

Run this in the project's folder, open the address that it prints, and turn your sound on.

    stet run --watch

The page is written in Stet, whose pages are experimental, and it has been tried only in Chromium.
If you've played before, press "New pond" and "Start over" first.

1. Wait for the seven males to sit down, and press "Begin the chorus". They all start on one beat.
   The score under the pond shows clashing calls in red, and there are fewer as they find their
   gaps.
2. Press Gus to see how far his voice carries, and which rivals he hears. Press a lily pad to listen
   from there, or drag a clump of reeds onto a male to muffle him.
3. Press "Ivy" in the list. Once she has arrived, you can see whom she likes best, and why.
4. Wait for dawn, or press "Skip to dawn", to see whom the females chose. Then press "Raise the
   tadpoles". The keyboard under the pond says "Next spring, if they're left alone: 3 ribbiters, 9
   peepers."
5. Press the tadpole who's furthest to the left, and then press the right arrow key 11 times. Deeper
   water makes a bigger, later frog, so his note in the table falls from C6 to D5.
6. Press Enter to drop a pinch of food on him, and press "Start the summer". As he eats, it falls to
   C5.
7. Press "Skip to autumn", and the panel says "12 frogs will sing next spring." Press "On to
   spring", and those twelve are your chorus for year 2.

## What is proved, and what is only tested

Stet's prover checks these promises for every input. The rules below give their exact terms.

- Every call comes from one male in the picture, and costs him energy.
- A male changes his timing only for rivals that he can hear.
- Each tadpole becomes at most one frog, whose natural pitch follows his size.
- A tadpole who's left alone, and eats no more, becomes just the size that was forecast.
- A male who's called over keeps hopping toward that pad, in silence and for nothing.
- A female makes only for the first male in her ranking, and stays in what the rules take for water.
- Time passing never turns a call that was sung over into a clear one.
- Each female who chooses a male is followed by their daughter.

**A rule below is proved only if it's marked so.** The rest are at most tested, and that includes
what's drawn, what comes out of the speaker, pressing, dragging, the notebook and nearly all of
saving. It's also only tested that the rules are given the reeds and stones that you see and the
moves that you make, and that the males do find their gaps. The proofs say nothing of a beat on
which the code crashes, and those about the page assume Stet's experimental model of one. Nobody has
judged the sound by ear.

    stet prove           # proves the claims
    stet test            # runs the tests, some of them in Chromium
    stet test --scripts  # also records and watches the built page, in real time

## The rules

A beat is 0.16 seconds, and a bar is 16 beats. Distances are in the picture's units, and it's 960
wide. A perch is a lily pad or a stone. Two males are rivals if their notes are within two keys.

### The year

- A year is a night of about 80 seconds and a summer of up to a minute. Either can be paused or
  skipped.
- The first night has seven wild males. After that, each summer's frogs sing for the next spring
  only.
- At dawn, the males that were chosen father twelve tadpoles. If no female pairs, wild spawn drifts
  in.
- Every tadpole is male. He takes after his father's color and boldness, but his size comes only
  from his summer.
- The notebook has each year's winner, and eight things to try for. "Made for each other" takes all
  six females choosing a male whose natural note is their favorite. "Clockwork" and "What a racket"
  count the calls that each male himself heard sung over, wherever you listen from.

### Pressing, dragging and keys

- Press a lily pad to listen from it. Press an animal, or its name in a table, to select it. That
  shows a male's earshot and rivals, or a female's ranking, and changes nothing in the night.
- A male, reeds or a stone takes a press before a female does, and she takes it before a lily pad.
- A press on a seated male also listens from his pad. Dragging him takes the topmost clump of reeds
  that he's in, or if there's none, his stone.
- While the selected male hops over a lily pad, a press on him there listens from that pad.
- Reeds and stones follow even the least drag. A press on a tadpole only selects him, until the
  mouse or finger goes more than 8 screen pixels from where it began. Then it's a drag, even if it
  comes back.
- In summer, a press on the pond drops food. One on a stream or the bank drops none, and says why.
  The drawn shore rounds off its corners, so there food can land up to about 4 units onto the mud.
- A press on a pad, a drag and dropping food take a finger or the main mouse button.
- Tab reaches each pad, female, stone, clump and tadpole, and each name in the tables. Enter listens
  from a pad, selects a female or a name, or feeds a tadpole. The arrows move a stone, a clump or a
  tadpole, and a stone jumps any pad in its way.
- The whole pond stays in the window as the page is scrolled, which is tested at 25 sizes of window.

### Calls, and what they cost

- **Proved:** a night has each frog that it's given exactly once, and keeps him unchanged. A bigger
  frog's natural note is never higher, and 4 mm more always makes it lower. He sings that note, or
  the one below while he's puffed up.
- **Proved:** each call comes from one seated male, at his place inside the picture, and he makes at
  most one on a beat. It takes its cost from him, which is never nothing, and he loses energy only
  for a call that's handed to the page. He gets it back only by resting, and less in a beat than any
  call costs.
- **Proved:** he calls only on his own beat. While he's seated in the dark, he misses it only if he
  can't pay for a call, or is resting because he couldn't. Once he's puffed up, he stays so until he
  rests.
- An early frog has more energy. A worn-out male rests, whoever he hears.
- A ring spreads round each caller, and his throat swells afresh for each call.

### Who hears a call

This is the same for the males, the females and you.

- A call reaches a listener as it begins, or not at all. Moving reeds away doesn't let a frog hear
  an earlier call, but moving them in cuts it off at once.
- **Proved:** no frog hears a call that wasn't made, or that doesn't reach it. That it hears all
  those that do is only tested, and so is how far each voice carries. A stone makes its singer carry
  further.
- A clump muffles a call, once, if any part of the straight line from caller to listener, ends
  included, is less than 42 from its middle. So a frog in the reeds is muffled all round, even on
  his own pad, and hears less too. It's **proved** that a clump that near either end cuts the call's
  reach by at least 330.

### Finding a gap, and a perch

- **Proved:** a male keeps his beat and his perch, and doesn't puff up, unless he has heard a
  rival's call that could still reach him as he answers. With the same luck, the calls that he
  doesn't hear make no difference to the answer that he picks. A pad that you've called him to
  counts as his perch.
- He chooses his first perch by sight, keeping away from males of about his size. Early frogs go
  first.
- If he gives up his perch, he chooses the next on the following beat. He keeps away from each rival
  that he hears then, going by where he last heard that rival call from.
- **Proved:** males that he doesn't hear affect that pick only by the perches that they've taken,
  and he doesn't wait while one is free. That the night goes by just these picks and answers is only
  tested.
- **Proved:** no two males have the same perch, or are heading for the same one. A male stays seated
  for as long as he's at his perch and keeps it, and rides it if it's moved. Moving a stone doesn't
  change which perch he's heading for.
- Perches stay far enough apart for each frog to be seen, and no male is drawn over a smaller one.
  Two of about one size may overlap as one hops past.

### Calling a male over

- At dusk or in the night, select a male, press a free lily pad, and press "Call him over". He's
  sent to the pad that you're listening from as you press it.
- **Proved:** before dawn he can be called to any pad that he isn't on, and that no male has or is
  heading for. That changes only where he's heading, and a refusal changes nothing.
- For any other pad the button is disabled, and the panel says why, or who has it. Calling that male
  away frees his pad at once, even in a pause. If you call a male in a pause, you can send him to
  another pad instead, but can't take it back.
- He sets off on the next beat, even if he's resting, puffed or has yet to choose a perch. Until
  then, as in a pause, he stays as he was, and still rides his stone. Only calling him elsewhere
  turns him.
- **Proved:** on each beat until he gets there, even after dawn and whatever he hears, he takes one
  hop toward that pad, doesn't give it up, begins no call and loses no energy. That the hops do
  bring him there, and how soon, is only tested. Once he has landed, he may move on as any male may.

### Calls that are sung over

- A call is sung over, or clashing, for a listener who hears both it and a rival's call that
  overlaps it. Which calls those are is only tested. Each new call is judged afresh.
- **Proved:** a female counts a call as sung over just if she hears it clash now, or already has.
  That lasts for as long as she remembers the call, even if reeds or distance cut off the other.
  Until she has chosen, her ranking marks a male as sung over just if she still hears such a call of
  his.
- In the score, a mark is clashing even if the other call has scrolled off. It's **proved** that for
  the same pad and reeds, a clashing mark is still clashing after a beat, if it's shown.
- Her liking and shares, and the score's percentage, go by those same judgments. That's only tested,
  against records that never forget.

### How a female chooses

- Six females come each night, and each has a name and a favorite note. She likes a clear call, a
  loud one and a puffed one. Her taste for a call is 12 at her favorite, 3 less for each key away,
  and never below 2, going by the note as sung. Her liking for a male adds up his calls that she has
  heard in the last bar.
- **Proved:** until she has chosen, her ranking has the three males that she likes best on the
  latest beat, or all if she hears fewer, once each and best first. Each made a call that reached
  her, and still could.
- A tie goes to the one whom she heard first in that bar. Each share is of her liking for all that
  she hears, to the nearest percent, so they needn't add up to 100. A male is marked as puffed if
  any of those calls was.
- **Proved:** she approaches or chooses only the first in her ranking, and it's empty just when she
  makes for nobody. Once she has chosen, she keeps her mate, her ranking and her place, wherever he
  goes.
- She may stay unpaired in a noisy chorus, which is the price of raising twelve alike.

### Where a female swims

- She swims toward where her male is now, even while he hops in silence. If she hears nobody, she
  waits at the stream's mouth.
- She swims 6 in a beat, straight for her goal unless the bank is in the way. Then she follows it, a
  little way out, and never gets stuck. If her side of a male is on the bank, she goes round to the
  other.
- **Proved:** she arrives at a place that the rules take for water, and is at one after every beat.
  That holds because each stroke is checked before it's taken. It's only tested that there's always
  a stroke to take, and that every such place is in the pond or a stream as they're drawn.

### Next spring's females

- A new pond has Ivy (A3), Wren (D5), Hazel (C3), Fern (A4), Iris (G3) and Poppy (A5), in that
  order.
- **Proved:** only the six that a night starts with can come, and they come in order. That all six
  do arrive is only tested.
- **Proved:** each who has chosen is followed by her daughter by that mate, and each who hasn't by a
  stranger. A daughter's favorite is halfway, in keys, from her mother's to her father's natural
  note, and a half step goes toward him.
- A stranger's favorite is the lower of two keys drawn from A2 to D6. Nobody has the name of another
  of her six, or of one of last spring's.
- The six are settled at dawn, and those shown then and in summer are just those who come.

### Raising tadpoles

- A tadpole swims about his home, in the warm shallows, the cold deep or between, and further off
  for food. A pinch of food feeds four.
- A drag gives him a home where he's put down. An arrow key moves his home 24 from where it was,
  wherever he's swimming, and puts him there. A home that would be on the bank, or right beside it,
  goes to the water nearby.
- **Proved:** neither a beat, nor dropping food, nor moving another tadpole changes his home. On the
  page, only the handlers for a moving pointer and for a key can move him.
- **Proved:** on each beat he grows and matures at the rates for the depth at his home and the food
  in him, up to 90 mm. Deeper water never makes him mature faster or grow more slowly, and food
  makes him grow faster. How deep each place is, and who gets a bite, are only tested.
- **Proved:** each frog comes from a different tadpole, has that tadpole's size, and doesn't change
  once he's out of the water.
- A tadpole who hasn't become a frog by day 90 is lost to the frost.

### The forecast

- A tadpole is heading for the note that he'd have if he stayed at his home and took no more bites.
  His bead over the keyboard, its summary and the table's Note all go by that, while the table's mm
  is his size today. One whom the frost would catch, or has caught, is shown apart, has no note and
  isn't counted.
- **Proved:** the size that's forecast for him, or that the frost will catch him, stays the same
  through each beat on which he takes no bite, and when food is dropped or another tadpole is moved.
  When the summer is over, it's what he has become.
- The keyboard marks the favorites of next spring's females. One has somebody heading for her note
  only if it's exactly her favorite. A frog counts too.

### The score

- The score shows four bars. It's a preview for your present pad and reeds, so after a move it can
  show calls that weren't played.
- It runs from the lowest note that tonight's males can sing to the highest. That includes the note
  that a bold one reaches by puffing up.
- **Proved:** the record that the score and the rings go by starts empty, gains just the calls that
  the males make, and keeps each for four bars and four beats.

### Sound

- **Proved:** the only calls that the page asks the speaker for are those that began on this beat,
  each at most once, in its own voice and note. The proofs stop there.
- You hear just the calls that reach your pad. Each has its note's pitch, comes from its frog's
  side, and is softer from further off. A beat's calls start together, and one that can't be played
  on its beat is never played.
- After "Begin the chorus", dusk goes on until the sound is running, for two seconds at most. Those
  are counted from that press, even through a pause. There's no wait if the page is muted, the
  browser has no sound or there are no males.
- Nothing is played while the page is muted, its tab is hidden or a dialog is open. Each of those, a
  pause and a new season also cut short the calls under way, and their echo, within a quarter of a
  second.
- The only sound that isn't a call is the bubble that a tadpole blows as he eats.
- The opening chord of twelve boomers may clip slightly.

### Saving

- Reeds and stones are saved as they're put down. The rest, with next spring's females, is saved as
  each season ends. So a reload starts the current season again, and forgets who was called over. If
  nothing can be saved, the game goes on.
- A second tab shares the reeds and stones, and follows whichever tab finishes a season.
- A save from before the females had names gets a new pond's six, with no notice.
- A save is checked as it's read. No two of its frogs may come from one tadpole, and no stone may be
  outside the picture. It must have six females, each with her own name and a favorite on the
  keyboard. One that can't be read gives a new pond, but if that happens while a page is open, the
  page keeps its game.
- If a readable save has a stone out of the water, or less than 64 from another perch, all three
  stones go back to where a new pond has them, and that's saved. It's **proved** that this changes
  nothing else in it.
- A notice tells of a new pond or of stones put back, until it's dismissed or the season is begun or
  replaced.

## The code

In site/src, rules/ is the simulation, and has no vars or views. Its promises.stet says what has to
be true of the chorus. sound/ makes and plays the samples, picture/ draws the pond, and panels/ has
what's round it. state/ holds the game in progress, where game.stet is the course of play and
press.stet says what each press on the pond does. Tests are beside what they test, and share
helpers.tests and rules/samples.tests. The scripts in test/ are in JavaScript, since they work from
inside the browser.

The page uses Stet's look, data table, dialogs, toasts and icons. It leaves out extra/zoomable,
since a drag on the pond has to move what's under it, and widgets/shortcuts, since every key acts on
whatever has the focus. It has no tooltips, since the panel explains things to a finger too. A
female's ranking is a short list, and her marks on the keyboard are part of that drawing, so neither
is a data table.
