# Reading the Train Graph

This is a drill for trainee railway controllers, on the Dadar to Andheri stretch of Mumbai's Western
line. It shows a chart on which each train is a line through time and stations. One train is
delayed, and you say where it first holds up another. Two track strips then run your answer beside
the truth, so that you can see what you misread.

The stations are real, but the times, the even spacing and the layout of the tracks are a
simplification.

## Running it

The drill is a web page with no server. It's written in Stet, whose pages are experimental, and has
been tried only in Chromium. With Stet and Node 22.15 or later, run this in the project's folder:

    stet run --watch

Then open http://127.0.0.1:8080. The first chart is always the same, and asks:

> **Where does S3 first hold up another train?**
>
> S3 is kept at Bandra for 4 extra minutes, until 12:18. The gap is 3 minutes: no train may reach a
> station sooner than that after the one ahead on its track has left.

Choose **F5** and **Vile Parle** from the lists, and press **Run the trains**. The page says:

> **Read correctly**
>
> F5 is due at Vile Parle at 12:28, 1 minute after S3 leaves. In all, the delay touches F5 (+3 min).
>
> Spacing: up to 8 trains

You can also answer by clicking a line where it reaches a station, or say that nobody is held. The
slider under the chart winds the replay back and forth.

These commands check the page and build it:

    stet prove             # proves the claims
    stet test              # runs the tests, some of them in Chromium
    stet test --scripts    # also checks the built page's colors and a refused copy, with Python
    stet release           # writes the site to site/dist

## The rules

SPEC.md leaves most of these open, so they're this page's choices. The chart that the drill is
asking you, or has just marked, is said to be **on the desk**.

### The railway

- **The gap** is 3 or 4 minutes, and each chart states it. It's counted at stations, from one train
  leaving to the next on its track arriving or running through. Exactly the gap is enough.
- **A conflict** is a train that's due at a station less than the gap after the late one leaves. Its
  minute is the one in which it's due. The first conflict has the earliest minute, and if several
  share that, any of them is right. Ties come from the siding at Bandra, or rarely the crossover.
- **Lines on different tracks never conflict,** wherever they cross. The gap, the booked order and
  conflicts go by the track that each train is on at that station.
- **Trains keep their booked order** on each track, and make up no time. One that comes out of the
  siding or crosses over keeps its booked turn, even behind a late train that hasn't reached that
  station. No first conflict depends on that. "Who else will it touch?" can, and those charts stay
  in the drill.
- **A held train waits** at the signal before the station, and may hold up others in turn. There's
  room for one there, so the next waits at the platform before it.
- **Most charts have one track each way.** Those of Parallel tracks have a slow and a fast one each
  way, and no siding trains. There, stopping trains keep to the slow track, and a fast train may be
  booked on either.
- **At most one train crosses over.** It's a fast train, and is on its old track as far as the
  signal outside Bandra, and on its new one from Bandra on. If it's held for Bandra, it waits at its
  old track's signal, so the next train on that track may have to wait at the platform before.

### Marking

The drill has four skills, and each is about one misreading. A wrong answer is put down to a
misreading only in the cases in this table.

| Skill | The wrong answer | Its replay |
|-|-|-|
| Flat lines | The follower meets the late train where it stands, but you name it at a station farther on, or say nobody. That's a flat line read as movement. | The late train rolls on. |
| Opposite tracks | You name a train that's going the other way. That's the opposite track read as a conflict. | The two meet head on, if they cross near that station. |
| Spacing | The lines are still apart at the first conflict, and you name that train where they're closer, or say nobody when they never touch. That's spacing forgotten. | The follower runs too close. |
| Parallel tracks | You name a train that's going the late one's way, at a station where the two are on different tracks. That's a parallel track read as a conflict, and it comes before Flat lines and Spacing. | That train is put on the late one's track, and held there. |

A misreading is only a guess at what you were thinking, so any other wrong answer is a **slip**,
which is explained and leaves your levels alone. These two are slips even where they fit the table:

- You say that nobody is held, when a train that's held first set out on a different track from the
  late one, slow against fast. That's "A conflict was overlooked", and its correction names the
  train that crosses over.
- You name a train on the parallel track that really loses time there. That's explained as a
  knock-on.

Charts of 8 or 11 trains also ask which trains end up late. That's marked, but doesn't move you up
or down.

### Levels

- **Each skill has a level,** which is Dawn, Midday, Evening or Crush hour, with 3, 5, 8 or 11
  trains. You start at Midday.
- **A right answer crowds that skill's charts.** A misreading thins those of the skill misread.
- **Next chart** deals the skill that you've just misread. After a slip it deals the same skill
  again, and after a right answer, one of your weakest.
- **Reading a Crush hour chart masters its skill,** until you make that misreading again. A mastered
  skill's level is still Crush hour, and passing takes all four skills.
- **Practise,** on a skill's card, deals a chart of that skill at your level, and its answer counts
  like any other. A chart that's **just for practice** is another thing: it comes from a link, and
  doesn't count.
- **Only a chart's first answer can count.** Once a chart has been answered in this browser, even
  just for practice, it stays just for practice until **Start over**, and the drill doesn't deal it.
  A chart is known by its link's code.
- **Start over** erases all your progress, after asking.

### The charts that are dealt

- **On a little over half of the Flat lines charts,** the next train meets the late one where it
  stands. On the rest, the first hold is farther on or nobody is held, so there's no flat line to
  misread.
- **Every Parallel tracks chart has a decoy.** That's a train on the parallel track, due at the
  delay's station or beyond, no earlier than the late train arrives there, less than the gap after
  it leaves, and in an earlier minute than any first conflict.
- **On four tracks,** the trains going each way start at least 4 minutes apart, which leaves room
  for their names, and are numbered in that order. Before the answer, no two sloping stretches lie
  on top of each other, and no train on another track shares a right answer's point.

### What's drawn

- **Dawn charts shade the gap,** and Crush hour charts leave you to carry the late line on.
- **The clock** is set by what's shown, so its length is no hint. Take each train's booked arrival
  at its last station, and add the delay if it's going the late train's way. The clock ends at the
  first five-minute mark after the latest of those, or at :55 if that's sooner.
- **A line is double on a fast track,** and single on a slow one. On the strips, the fast tracks are
  outermost, and the crossover is lit while a train is cleared over it.
- **A signal is red** from a train's arrival until a minute before the gap behind it ends, and for
  as long as a strip marks a train as held at it. A train that's held in the siding or at a platform
  isn't at a signal. While the crossover is lit for a train, its old track's signal outside Bandra
  is green, even with another train at the platform.
- **On four tracks, a head-on meeting** hides only the trains that use the same tracks as its two.
- **Labels make way.** An answer's tag goes round the trains' names, the delay's label and the other
  tags. On a strip, a train's name and state slide clear of the other trains and their labels, and a
  line leads to them if they've gone far. On four tracks they stand outside them all, with a line
  across to a train on a slow one, and on a phone a station's name gives way to them.

### Links

- **Every chart has a link,** which lets someone else open it. **Copy link**, by the chart's title,
  copies it, or shows it if the browser won't copy it.
- **A link is the page's address,** ending in `#chart=` and a code. The code comes from the chart's
  skill, series, level and seed alone, and doesn't spell out the skill.
- **Opening one asks its chart's question,** with no "Practising" line and nothing chosen. That
  never changes a level, the score or the logbook.
- **If the chart is at your level and has never been answered,** it takes the place of the one on
  the desk, and counts like any other. Reloading the page after an answer that counted shows its
  verdict, as for any other chart.
- **Otherwise it's just for practice.** It's marked and replayed, and all that's saved is that it
  was answered. **Back to the drill** returns to your own chart as you left it.
- **All tabs share the desk, but a tab keeps its link's question,** with its code and any half-made
  answer, until you answer or leave it there. Whether it counts is settled when you answer, and
  until then the tab says "Just for practice" whenever it wouldn't. Once the answer has counted, the
  tab follows the desk.
- **A code that's cut short or can't be read** gets a notice until you answer or go on, and leaves
  the drill as it was.
- **The code leaves the address** when its tab goes on to another chart, or to a replay from the
  logbook.

### Saving

- **Your browser keeps** your progress, a logbook of your last 50 answers, and a list of the charts
  that you've answered.
- **If a save fails,** as when storage is full, the drill goes on, and a notice stays above the
  question or verdict until one succeeds. That save includes all that went unsaved. But if another
  tab has saved meanwhile, this one saves no more until it's reloaded, so as not to erase that. A
  reload loses whatever is unsaved, and a chart whose answer went unsaved can count again.
- **If any part of what's saved can't be read,** the drill starts afresh, and says so above the
  question until you next answer a chart or press **Practise**. The old text is then kept under
  `session.unread`.

### Older progress

- Progress from before there were four skills opens with Parallel tracks at Midday.
- Progress from before answered charts were listed knows only those in its logbook.
- Older links and logbooks have an earlier series of Flat lines charts, on which nearly every answer
  is the next train at the delay's station. They keep their trains, but the drill deals no more.
- If a missed crossover was saved as a misreading, its row and the levels stay as they are, and it's
  shown and replayed as the slip that it is now.
- Any other saved answer that no longer fits its chart isn't replayed. If it's to the chart on the
  desk, you're asked a new one, at the level that you're on now.

## What's proved

The proofs are about what the page works out. None says what it draws, or that the working always
finishes.

- **Every timetable keeps its gap** on each track, crossing trains included, and any train that
  keeps the gap can be added.
- **The first conflicts** that are found are exactly those that the rules give, with every tie. A
  delay of no minutes causes none.
- **After the delay,** the trains still keep the gap. The late train loses just the delay, no other
  loses more, and those ahead of it or going the other way lose nothing. No train is early, makes up
  time, or waits longer than one ahead demands, on its track or at its signal. Which trains queue
  for one signal is only tested.
- **The trains that the delay is said to touch** are exactly the others that are late anywhere, each
  with how late it ends. They include whoever is held first, and there are none if nobody is. Your
  forecast is faulted for just those that you missed or named in vain.
- **The clock** follows its rule, and outlasts every train, both as booked and as really run.
- **An answer is marked right** exactly when it names a first conflict, or says nobody when there's
  none. Any conflict can be given as an answer, and choosing a train, a station or a touched train
  leaves the other two choices alone.
- **Misreadings** follow the table and the two slips under it. Finding whether a train on the
  parallel track loses time at that station is only tested.
- **A chart's verdict,** on the desk or just for practice, is the one that this chart gives to your
  answer, whatever was stored. An answer that counts is scored and logged with that verdict.
- **Nothing moves a level, the score or the logbook** but Start over, or the first answer to a chart
  at your level. A chart that waits on the desk has its level's trains, and an answer to a dealt
  chart that has left the desk changes nothing.
- **A right answer that counts** moves its skill up exactly one step, or masters it if the chart had
  11 trains. After a misreading that counts, that skill isn't mastered, and has fewer trains than
  the chart that you misread, or is at Dawn. No other skill moves, and no wrong answer moves you up.
  **Next chart** then deals the skill that the rules give.
- **A code** is read back as its own chart, and no other text is read as that chart. A code that's
  cut short is read as none.
- **A linked chart** goes on the desk, with its skill unnamed, exactly if it would count. Its answer
  is scored exactly if it counts then, and otherwise changes nothing but that it has been answered.
- **An answered chart** stays so until Start over, and never waits on the desk again. No other is
  taken to have been answered. That the page records each answer whose truth it shows is only
  tested.
- **Saving your progress** and reading it back changes nothing, though its JSON is only tested.
  Start over erases it only after you've said yes.

Two things are checked as the page runs. A chart is dealt only once the generator finds that it sets
its trap if it should, is fair and fits in the hour, and it's proved that a Parallel tracks chart
then has a decoy. A logbook entry is checked against its chart before it's replayed. The logbook's
rows, the score and the levels are read from storage on trust.

## What's only tested

Every other rule is only tested. These are the main tests, and their limits.

- **On generated charts,** the search ends, the first conflicts match a minute-by-minute model, and
  some answer shows the chart's misreading if it has one to show. A reader who misses only the
  crossover is never blamed for another skill. A hundred charts of each series are pinned.
- **The mix of answers** is counted over 400 charts at each level, and no fixed guess is right on
  more than 65% for any skill. On Flat lines, the next train at the delay's station is right on 45%
  to 65%, and nobody and a hold elsewhere each on at least 10%. On Parallel tracks, nobody is held
  on 15% to 35%, at least a third turn on the crossing train, and the next train to start is right
  on 25% to 60% of those that hold somebody.
- **Links** give a stranger the sender's chart at every level of every skill. Seven codes are
  pinned, and a code with one wrong digit names no chart. Three tabs open links, answer, press
  Practise and start over in a drawn order, against a model.
- **Storage** is tried with older and unreadable progress, and when it's full after each kind of
  change.
- **The chart that's drawn** is the one that gave the verdict beside it, or else is at its skill's
  level or just for practice. That's tested after every event in every page test.
- **Lines, marks and words** are read back on unlike charts, with both gaps, every route and on a
  phone. The gap's band and a rolling train's line fit on the clock, and a hundred charts are
  answered from the page's words alone.
- **Labels** are measured in Chromium on busy charts, at three widths. Tags and strips are also
  tried with every answer to generated charts, by the page's own estimate of the lettering. A much
  wider font than Arial could still make labels touch.
- **On the truth's strip,** no two trains overlap and none passes a red signal. That's tried at
  every quarter of a minute, and in between a train that's changing track can brush the corner of
  another. No train is marked as held at a green signal, all through the truth and in the last
  minute of each answer's replay. Trains that meet head on are nose to nose.
- **The colors** of the lines, of a double line's middle and of the signals are seen in Chromium, in
  light and in dark, by test/colors.py. No other color is tested.

## The code

It's all in site/src. The rules have no vars or views, and their lemmas are in site/src/proofs.

| Subject | Files |
|-|-|
| The railway | railway, timetable, incident, running |
| Making a chart | series, generator, four_tracks, booking, exercise |
| Answers | draft, verdict, forecast, attempt, wording |
| Progress and saving | progress, session, saved, older_saves |
| Links and tabs | link, linked, showing |
| Motion and geometry | path, mover, scene, reading, replay, frame, picking |
| Where words go | area, labels, tags, nameplates |
| State | drill, address, playback |
| Views | app, masthead, question, debrief, board, chart, strokes, marks, panels, strip, controls, sharing, skills, logbook |
| What the tests share | trainee, storing, drawing, known_charts, samples |

Each other .tests file is named for its module or its subject.

Saves and links hold a chart as the seed that makes it, so a change to the generator would change
old charts. To deal other charts, or to add a skill, add a series as series.stet says.

The page uses Stet's look, icons, dialog, toasts and data table. It leaves out extra/zoomable, since
zooming the chart would take it out of level with the strips. It leaves out widgets/tooltips, since
the label under the pointer belongs to the nearest line and not to an element, and
widgets/shortcuts, since each chart takes only a form and a button or two. A link that can't be
copied is shown beside its chart and not in a dialog, so that the drill can go on. A bad link gets a
notice and not a toast, which could be gone before a new tab is looked at. So does unsaved progress,
since storage's own notice can be dismissed.
