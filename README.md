# The Biggest Voice Downstream

Raise tadpoles into a frog chorus. A frog's size sets his pitch, and each male looks for a gap among
the rivals that he can hear, so the pond works out a rhythm of its own. Every sound is synthesized
in the page.

It's written in Stet, whose pages are experimental, and it has been tried only in Chromium.

    stet run --watch    # serves it, and prints its address
    stet test           # runs the tests, some of them in Chromium
    stet prove          # proves the claims

## How to play

A year is a night of about 80 seconds and a summer of up to a minute. Either can be paused or skipped.

- **At night,** press a lily pad to listen from it, or a frog to see his earshot and his rivals. Drag
  reeds to muffle a voice. A stone makes its singer carry further, and he rides it when it's dragged.
  Six females come up the stream. They like a clear call, a loud one and a puffed one, and each has a
  favorite pitch. The males that they choose father the next twelve tadpoles.
- **In summer,** drag tadpoles between the warm shallows and the cold deep, and press the water to
  drop a pinch of food, which feeds four. The keyboard under the pond shows next spring's notes.
- **The notebook** has seven things to try for, and each year's winner.
- **With keys,** Tab reaches each pad, stone, clump and tadpole. The arrows move it, and Enter listens
  from a pad or feeds a tadpole.

## The rules that it keeps

The proofs are about the code in site/src/rules, and say nothing of a step that panics.

**Every call you hear belongs to one visible frog and costs it energy.**
- Proved: each call comes from one male of the chorus, at his place inside the picture. It takes its
  cost from him, which is never nothing, and he makes at most one on a beat. The calls that are heard
  from a place are just those that were made and reach it.
- Only tested: that the page plays those calls and no others, draws a ring round each caller, and
  plays none while its tab is hidden or a dialog is open. That a throat swells afresh for each call
  has no test.

**A male adjusts his timing only for rivals he can hear.**
- Proved: he calls only on his own beat, and keeps that beat unless he can hear another male within
  two notes of him. Taking away every other call leaves his answer exactly the same. No call is heard
  beyond its reach.
- Only tested: which reeds are in the way and how much they muffle, and that males do find the gaps.

**Each tadpole becomes at most one frog, whose natural pitch follows its size.**
- Proved: each frog comes from a different tadpole, has that tadpole's size, and doesn't change once
  he's out of the water. A chorus has each frog that it's given exactly once. A bigger frog's natural
  note is never higher, and 4 mm more always makes it lower. He sings that note, or the one below
  while he's puffed up.
- Only tested: that one summer's frogs are the next night's chorus, and that a call's samples have
  its note's pitch.

It's also proved that deeper water never makes a tadpole mature faster or grow more slowly, that a
fed one grows faster, and that a female approaches only a male that she's heard. Her tastes, the
notebook, saving, dragging and the figures on the page are only tested. The sound has been measured
for pitch and level, but nobody has judged it by ear.

## Where the brief was silent

- The first night has seven wild males. Every tadpole is male, and a frog sings for one spring.
- Sons take after their father's color and boldness, but their size comes only from their summer.
- A tadpole who hasn't become a frog by day 90 is lost. If no female pairs, wild spawn drifts in.
- Early frogs choose their spots first, and have more energy. A worn-out male rests, whoever he hears.
- The only sound that isn't a call is the bubble that a tadpole blows as he eats.
- The pond is saved as each season ends, so a reload starts the current one again. A second tab
  follows whichever tab finishes a season.

## The code

In site/src, rules/ is the simulation, and has no vars or views. sound/ makes and plays the samples,
state/ holds the game in progress, picture/ draws the pond, and panels/ has what's round it.

The page uses Stet's look, data table, dialogs, toasts and icons. It leaves out extra/zoomable, since
a drag on the pond has to move what's under it, and widgets/shortcuts, since every key acts on
whatever has the focus. It has no tooltips, since the panel explains things to a finger too.
