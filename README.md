# The Biggest Voice Downstream

Raise tadpoles into a frog chorus. A frog's size sets his pitch, and each male looks for a gap among
the rivals that he can hear, so the pond works out a rhythm of its own. Every sound is synthesized
in the page.

It's written in Stet, whose pages are experimental, and it has been tried only in Chromium.

    stet run --watch     # serves it, and prints its address
    stet test            # runs the tests, some of them in Chromium
    stet test --scripts  # also listens to the built page, and watches it, in real time
    stet prove           # proves the claims

## How to play

A year is a night of about 80 seconds and a summer of up to a minute. Either can be paused or skipped.

- **At night,** press a lily pad to listen from it, or a frog to see his earshot and his rivals. Drag
  reeds to muffle a voice. A stone makes its singer carry further, and he rides it when it's dragged.
  Dragging a frog who's in the reeds takes the clump off him, and leaves his stone where it is.
  To move a male, press him, then a free lily pad, and then "Call him over".
  Six females come up the stream. They like a clear call, a loud one and a puffed one, and each has a
  name and a favorite note. Press one, in the pond or the list, to see whom she likes best and why.
- **At dawn,** the males that they chose father the next twelve tadpoles. Each female who chose also
  leaves a daughter, who takes her place next spring. A stranger takes any other place.
- **In summer,** drag tadpoles between the warm shallows and the cold deep, and press the pond to
  drop a pinch of food, which feeds four. A press on a stream or the bank drops none, and says why.
  The keyboard under the pond marks the favorites of next spring's females, and has a bead over the
  note that each tadpole is heading for.
- **The notebook** has eight things to try for, and each year's winner.
- **With keys,** Tab reaches each pad, female, stone, clump and tadpole. The arrows move the last
  three, and Enter listens from a pad, shows a female's mind or feeds a tadpole. A stone jumps any pad
  that's in its way. A male is pressed by his name in the table.

## Moving a tadpole

- He swims about his home, and further off for food, but he grows by the depth at his home.
- A press that stays within 8 screen pixels of where it began, by mouse or finger, picks him out and
  changes nothing else. Once it goes further it's a drag, even if it comes back, and he lives where
  he's put down. Reeds and stones follow even the least drag.
- An arrow key moves his home 24 from where it was, wherever he's swimming, and puts him there.
- A home that would be on the bank, or right beside it, goes to the open water nearby.

## Calling a male over

- "Call him over" sends the pressed male to the pad that you're listening from as you press it. It's
  there at dusk and in the night, but not at dawn, and it isn't saved.
- He sets off on the next beat, at the usual pace, even if he's resting, puffed or has yet to choose a
  spot. Until then, as in a pause, he stays as he was, and still rides his stone.
- He begins no call on the way, spends nothing and doesn't give up the trip, whoever sang over him.
  Only calling him elsewhere turns him. If dawn breaks first, he finishes the trip at dawn.
- While the pressed male hops over a lily pad, a press on him there listens from that pad.
- Once he has landed he's like any other male. A female who has chosen him stays put, and is still his.
- The button is disabled while he's on that pad or on his way to it. So a call made in a pause can be
  changed to another pad, but not taken back.
- A male can't be called to a pad that another has, or is bound for, and the panel says who. Two males
  can't share a perch, and a male isn't driven off his by one that he may not hear. Call the other away
  first, which frees the pad at once, even in a pause.

## The females, and the forecast

- A new pond has Ivy (A3), Wren (D5), Hazel (C3), Fern (A4), Iris (G3) and Poppy (A5), who arrive in
  that order. So does a save from before the females had names, with no notice.
- Her taste for a call is 12 at her favorite, 3 less for each key away, and never below 2. It goes by
  the note as sung. Her liking for a male adds up his calls that she has heard in the last bar.
- Her ranking has the three males that she liked best on the latest beat, and she makes for the first.
  A tie goes to the one whom she heard first in that bar. Each share is of her liking for all that she
  hears, to the nearest percent, so they needn't add up to 100. He's marked as sung over, or puffed,
  if any of those calls was. Once she has chosen, her ranking stays as it was.
- A call is sung over once she hears both it and a rival's call that overlaps it. It stays so for as
  long as she goes by it, in her liking and her ranking, even if reeds or distance then cut off the
  other call. His next call is judged afresh.
- A daughter's favorite is halfway, in keys, from her mother's to her father's natural note, and a
  half step goes toward him. A stranger's is the lower of two keys drawn from A2 to D6. Nobody has the
  name of another of her six, or of one of last spring's. Daughters aren't among the tadpoles.
- Next spring's six are settled, shown and saved at dawn, and nothing after that changes them.
- A female never takes a press from a male, reeds or a stone, but she does from a lily pad that she's
  over. Looking at her changes nothing in the night.
- She chooses by ear, but swims toward where that male is now, even while he hops in silence.
- She swims 6 in a beat, straight for her goal unless the bank is in the way. Then she follows it, a
  little way out, so she comes up the stream and through its mouth. She waits there if she hears nobody.
- She pairs in the water. If her side of a male is on the bank, she goes round to the other.
- A tadpole is heading for the note that he'd have if he stayed at his home and took no more bites.
  The keyboard, its summary and the table's Note all go by that, while the table's mm is his size
  today. One whom the frost would catch, or has caught, is shown apart, has no note and isn't counted.
- A female has somebody heading for her note only if it's exactly her favorite. A frog counts too.
- "Made for each other" takes all six choosing a male whose natural note is their favorite.
- The score runs from the lowest note that tonight's males can sing to the highest. That includes the
  note that a bold one reaches by puffing up.

## The rules that it keeps

site/src/rules/promises.stet says what has to be true of each beat of a night. A beat is 0.16 seconds,
and a bar is 16 beats. Distances are in the picture's units, and it's 960 wide.

All the rules below share these gaps:
- The proofs say nothing of a beat on which the code crashes, or of what's drawn, and they stop where
  the speaker is asked for a sound. Those about the page also assume Stet's experimental model of one.
- It's proved that no frog hears a call that doesn't reach it. That a frog does hear every call that
  reaches it is only tested. So are how far each voice carries, and which two calls clash.
- It's only tested that the rules are given the reeds and stones that you see, and the moves you make.

**Every call you hear belongs to one visible frog and costs it energy.**
- Proved: each call comes from one seated male, at his place inside the picture, and no two males have
  the same perch. It takes its cost from him, which is never nothing, and he makes at most one on a
  beat. He loses energy only for a call that's handed to the page. He gets it back only by resting,
  and less in a beat than any call costs.
- Proved: the record that the rings and the score go by starts empty, gains just those calls, and
  keeps each for four bars and four beats. No male or female hears any other call.
- Proved: the only calls that the page asks the speaker for are those that began on this beat, each at
  most once, in its own voice and note.
- Only tested: that it asks for just those that reach the player's pad, and for none while it's muted,
  its tab is hidden or a dialog is open. That it draws a ring round each caller, and that perches stay
  far enough apart for each frog to be seen. That no male is drawn over a smaller one. That the whole
  pond stays in the window as the page is scrolled, at 25 sizes of window.
- Only tested, by recording the built page in Chromium: that a call comes out, on its frog's side and
  softer from further off, that a throat swells afresh for each one, and that nothing of it is left a
  quarter of a second after Mute, a pause, a dialog, a new season or hiding the tab.
- Only tested: that the chorus waits for slow sound, and that a beat's calls start together.

**A male adjusts his timing only for rivals he can hear.** That has two limits. He chooses his first
perch of the night by sight, keeping away from males of about his size. And he can't move to a perch
that another male has taken, whether he hears that male or not. The player can also call him over,
and then that pad counts as his perch.
- Proved: he keeps his beat and his perch, and doesn't puff up, unless he has heard another male
  within two notes of him. That call must have reached him as it began, and must still be able to as he
  answers.
- Proved: with the same luck, the calls that he doesn't hear make no difference to the answer that he
  picks. If he gives up his perch, males that he doesn't hear affect his pick of the next only by the
  perches that they've taken, and he doesn't wait while one is free. That the night goes by just those
  picks is only tested.
- Proved: he calls only on his own beat. While he's seated in the dark, he misses it only if he can't
  pay for a call, or is resting because he couldn't. He stays seated for as long as he's at his perch
  and keeps it, and rides it if it's moved. Once he's puffed up, he stays so until he has to rest.
- Proved: reeds less than 42 from the caller or the listener cut how far a call carries by at least 330.
- Only tested: which other reeds are in the way and exactly how much they muffle, that a male who moves
  does keep away from the rivals that he hears, how long a rest lasts, and that males do find the gaps.

**A male who sets off goes to the pad that he was last called to, and the trip costs him nothing.**
- Proved: before dawn he can be called to any pad that he isn't on, and that no male has or is heading
  for. That changes only where he's heading, and a refusal changes nothing. Moving a stone doesn't
  change which perch he's heading for, and no two males are ever heading for the same one.
- Proved: on each beat until he gets there, at any hour and whatever he hears, he takes one hop toward
  that pad, doesn't give it up, begins no call and loses no energy. His size and natural note never
  change. A female who has chosen keeps her place, her mate and her ranking.
- Only tested: that the hops do bring him there, and how soon. That the button sends the pressed male
  to the pad being listened from, when it's shown or disabled, and the words beside it. Pauses, skips,
  reloads, when a rest ends, how far he carries without his stone, and pressing a pad under him.

**Each tadpole becomes at most one frog, whose natural pitch follows its size.**
- Proved: each frog comes from a different tadpole, has that tadpole's size, and doesn't change once
  he's out of the water. A night has each frog that it's given exactly once, and keeps him unchanged.
  A bigger frog's natural note is never higher, and 4 mm more always makes it lower. He sings that
  note, or the one below while he's puffed up.
- Checked as a save is read: that no two of its frogs came from one tadpole.
- Only tested: that one summer's frogs are the next night's chorus, and that a call has its note's
  pitch, both in its samples and in the recording.

**The females shown at dawn and in summer are just those who come next spring.**
- Proved: only the six females that a night starts with can come, and they come in order. Each who has
  chosen is followed by a daughter, and each who hasn't by a stranger. The daughter's parents are that
  female and her mate, and her favorite is halfway between them, with a half step toward him.
- Checked as a save is read: that there are six, each with her own name and a favorite on the keyboard.
- Only tested: that all six arrive, that those settled at dawn are the ones saved and shown, and that
  they last through reloads, skips, a second tab and a full disk. The names, the strangers' favorites
  and opening older saves.

**Her ranking is her real reason.**
- Proved: she approaches or chooses only the first male in it, and it's empty just when she makes for
  nobody. Once she has chosen, it never changes.
- Proved: until then, each male in it made a call that reached her as it began, and still could. Of the
  males that she hears, it has the three that she likes best, or all if there are fewer, once each and
  best first.
- Only tested: how much she likes each call, the shares, ties, who's marked as puffed, and that she
  swims to the male that she approaches. Who gets a press, and that looking changes nothing.

**Time passing never turns a sung-over call clear, for a female or in the score.**
- Proved: a female counts a call as sung over just if she already did, or hears it now along with one
  that it clashes with. That lasts for as long as she remembers the call. Until she has chosen, her
  ranking marks a male as sung over just if she still hears such a call of his.
- Proved: for the same pad and reeds, a clashing mark is still clashing after a beat, if it's shown.
- Only tested, against records that never forget: that her liking and her shares count such a call as
  sung over, which calls the score shows, and which of them are clashing in the first place. Their
  color and the percentage are only tested too.

**A female is always in the water.**
- Proved: she arrives at a place that the rules take for open water, and is at one after every beat.
  That holds because each stroke is checked before it's taken.
- Only tested: that every such place is in the pond or a stream as they're drawn. That there's always
  a stroke to take, that she keeps her pace, and that she never gets stuck at the bank.

**Only dragging a tadpole, or an arrow key, changes where he lives.**
- Proved: neither a beat, nor dropping food, nor moving another tadpole changes his home. On the page,
  only the handlers for a moving pointer and for a key can move a tadpole.
- Only tested: which presses are drags, which keys move him, and where each puts him.

**A tadpole who's left alone, and takes no more bites, becomes a frog with exactly the note forecast.**
- Proved: the size that's forecast for him, or that the frost will catch him, stays the same through
  each beat on which he takes no bite, and when food is dropped or another tadpole is moved. When the
  summer is over, it's what he has become.
- Only tested: that the beads, the summary and the table show that size's note, and which females
  have nobody heading for theirs.

It's also proved that on each beat a tadpole grows and matures at the rates for the depth at his home
and the food in him, up to 90 mm. Deeper water never makes him mature faster or grow more slowly, and
food makes him grow faster. How deep each place is, where food can be dropped and who gets a bite are
only tested. So are the notebook, saving, dragging, the keys and the figures on the page.

It's proved that putting a save's stones back changes nothing else in it. Which saves need that, and
the notices, are only tested. Nobody has judged the sound by ear.

## Where the brief was silent

- The first night has seven wild males. Every tadpole is male, and a frog sings for one spring.
- Sons take after their father's color and boldness, but their size comes only from their summer.
- A tadpole who hasn't become a frog by day 90 is lost. If no female pairs, wild spawn drifts in.
- Early frogs choose their spots first, and have more energy. A worn-out male rests, whoever he hears.
- A male who gives up his perch chooses the next on the following beat. He keeps away from each rival
  that he hears then, going by where he last heard that rival call from.
- Two males of about one size may overlap as one hops past.
- A female may stay unpaired in a noisy chorus, which is the price of raising twelve alike.
- The score is a preview for the present pad and reeds, so after a move it can show calls that weren't
  played. It shows four bars. A mark is clashing if a rival's call that reaches that pad overlapped
  it, even one that has scrolled off, and the percentage goes by the same marks.
- "Clockwork" and "What a racket" count the calls that each male himself heard sung over, wherever
  the player listens from.
- A clump muffles a call, once, if any part of the straight line from caller to listener, ends
  included, is less than 42 from its middle. That goes for males, females and the player alike. So a
  frog in the reeds is muffled all round, even on his own pad, and hears less too.
- A call reaches a listener as it begins, or not at all. Moving reeds away doesn't let a frog hear
  an earlier call, but moving them in cuts him off at once.
- After "Begin the chorus", dusk goes on until the sound is running, for two seconds at most. Those
  are counted from that press, even through a pause. There's no wait if the page is muted, the browser
  has no sound or there are no males. A call that can't be played on its beat is never played.
- Mute, a pause, a dialog, a new season and hiding the tab all cut short the calls under way, and
  their echo.
- The opening chord of twelve boomers may clip slightly.
- The drawn shore rounds off its corners, so there food can land up to about 4 units onto the mud.
- The only sound that isn't a call is the bubble that a tadpole blows as he eats.
- Reeds and stones are saved as they're put down. The rest is saved as each season ends, so a reload
  starts the current one again. A second tab shares the reeds and stones, and follows whichever tab
  finishes a season.
- A save that can't be read gives a new pond. That includes one with a stone outside the picture. If a
  readable save has a stone out of the water, or less than 64 from another perch, all three stones go
  back to where a new pond has them, and that's saved. Either way a notice says so, until it's
  dismissed or the season is begun or replaced. If a save becomes unreadable while the page is open,
  that page keeps its game.

## The code

In site/src, rules/ is the simulation, and has no vars or views. sound/ makes and plays the samples,
state/ holds the game in progress, picture/ draws the pond, and panels/ has what's round it. The
scripts in test/ are in JavaScript, since they record from inside the browser.

The page uses Stet's look, data table, dialogs, toasts and icons. It leaves out extra/zoomable, since
a drag on the pond has to move what's under it, and widgets/shortcuts, since every key acts on
whatever has the focus. It has no tooltips, since the panel explains things to a finger too. A
female's ranking is a short list, and her marks on the keyboard are part of that drawing, so
neither is a data table.
