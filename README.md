# Reading the Train Graph

A drill for trainee railway controllers, on the Dadar to Andheri stretch of Mumbai's Western line.
Each train is a line through time and stations. One train is delayed, and you say where it first
holds up another. Two track strips then run your answer beside the truth.

Click a line where it reaches a station, or choose from the lists, or say that nobody is held. Then
press **Run the trains**. The slider under the chart winds the replay back and forth.
**Copy link**, by the chart's title, lets someone else open the same chart.

A right answer crowds that skill's charts, from 3 trains up to 11. A misreading thins them, and is
practised next. Passing takes all four skills. Your progress, your last 50 answers and a list of the
charts that you've answered stay in your browser. What was saved before there were four skills opens
with Parallel tracks at Midday. If any part of it can't be read, the drill starts afresh, and says
so above the question until you next answer a chart, or choose a skill to practise. The old text is
then kept under `session.unread`.

If a save fails, as when storage is full, the drill goes on, and a notice stays above the question
or verdict until one succeeds. That save includes all that went unsaved. But if another tab has
saved meanwhile, this one saves no more until it's reloaded, so as not to erase that. A reload loses
whatever is unsaved, and a chart whose answer went unsaved can count again.

    stet run --watch       # serves it at http://127.0.0.1:8080
    stet prove             # proves the claims
    stet test              # runs the tests, some of them in Chromium
    stet test --scripts    # also checks the built page's colors and a refused copy, with Python
    stet release           # writes the site to site/dist

It's written in Stet, whose pages are experimental. It has been tried only in Chromium. The stations
are real, but the times, the even spacing and the layout of the tracks are a simplification.

## The rules

The brief leaves most of these open, so they're this page's choices.

- **The gap** is 3 or 4 minutes, and each chart states it. It's counted at stations, from one train
  leaving to the next on its track arriving or running through. Exactly the gap is enough.
- **Trains keep their booked order** on each track, and make up no time.
- **A train in the siding keeps its booked turn,** even behind a late train that hasn't reached
  Bandra. No first conflict depends on that, but "Who else will it touch?" can, and those charts
  stay in the drill.
- **A conflict** is a train that's due at a station less than the gap after the late one leaves. Its
  minute is the one in which it's due. The first conflict has the earliest minute, and if several
  share that, any of them is right. Ties come from the siding at Bandra, or rarely the crossover.
- **Lines on different tracks never conflict,** wherever they cross.
- **A held train waits** at the signal before the station, and may hold up others in turn. There's
  room for one there, so the next waits at the platform before it. Charts of 8 or 11 trains also ask
  which trains end up late. That's marked, but doesn't move you up or down.
- **A signal is red** from a train's arrival until a minute before the gap behind it ends, and for
  as long as a strip marks a train as held at it. One that's held in the siding or at a platform
  isn't at a signal. While the crossover is lit for a train, its old track's signal outside Bandra
  is green, even with another train at the platform.
- **The clock** is set by what's shown, so its length is no hint. Take each train's booked arrival
  at its last station, and add the delay if it's going the late train's way. The clock ends at the
  first five-minute mark after the latest of those, or at :55 if that's sooner.
- **Labels make way.** An answer's tag goes round the trains' names, the delay's label and the other
  tags. On a strip, a train's name and state slide clear of the other trains and their labels, and
  a line leads to them if they've gone far.
- **The thinnest charts shade the gap,** and the most crowded leave you to carry the late line on.
  Reading one of those masters its skill, until you make that misreading again.

On a little over half of the **Flat lines** charts, the next train meets the late one where it
stands. On the rest, the first hold is farther on or nobody is held, so there's no flat line to
misread. Older links and logbooks have an earlier series of these charts, on which nearly every
answer is that next train. They keep their trains, but the drill deals no more of them.

Charts of **Parallel tracks** have a slow and a fast track each way, and no siding trains. The other
skills' charts have one track each way.

- **Stopping trains keep to the slow track,** and a fast train may be booked on either. Each way,
  trains start at least 4 minutes apart, which leaves room for their names, and are numbered in that
  order.
- **At most one train crosses over.** It's a fast train, and is on its old track as far as the
  signal outside Bandra, and on its new one from Bandra on. If it's held for Bandra, it waits at its
  old track's signal, so the next train on that track may have to wait at the platform before.
- **The gap, the booked order and conflicts** go by the track that each train is on at that station.
  As with the siding, a train keeps its booked turn, but no first conflict depends on a late train
  that hasn't yet reached that station.
- **Every chart has a decoy.** That's a train on the parallel track, due at the delay's station or
  beyond, no earlier than the late train arrives there, less than the gap after it leaves, and in an
  earlier minute than any first conflict.
- **A line is double on a fast track,** and single on a slow one. Before the answer, no two sloping
  stretches lie on top of each other, and no train on another track shares a right answer's point.
- **On the strips, the fast tracks are outermost.** The crossover is lit while a train is cleared
  over it. Names and states stand outside all four tracks, with a line across to a train on a slow
  one, and on a phone a station's name gives way to them. A head-on meeting hides only the trains
  that use the same tracks as its two.

Every chart has a **link**, which **Copy link** copies, or shows if the browser won't copy it.

- **A link is the page's address,** ending in `#chart=` and a code. The code comes from the chart's
  skill, series, level and seed alone, and doesn't spell out the skill.
- **Opening one asks its chart's question,** with no "Practising" line and nothing chosen. That
  never changes a level, the score or the logbook.
- **At your level for its skill,** the chart takes the place of the one on the desk, and counts like
  any other. A mastered skill's level is Crush hour.
- **At another level, it's just for practice.** It's marked and replayed, and all that's saved is
  that it was answered. **Back to the drill** returns to your own chart as you left it.
- **Only a chart's first answer can count.** Once it's been answered in this browser, even in a
  practice, it's just for practice until **Start over**, and the drill doesn't deal it. A chart is
  known by its code, and older progress knows only its logbook's charts. Reloading the page after
  an answer that counted shows its verdict, as for any other chart.
- **A tab keeps its link's question,** with its code and any half-made answer, until you answer or
  leave it there, whatever other tabs do. The answer counts if the chart is then at your level and
  has never been answered. The tab says "Just for practice" for as long as that isn't so. Once the
  answer has counted, the tab follows the desk, which all tabs share.
- **A code that's cut short or can't be read** is owned up to until you answer or go on, and leaves
  the drill as it was.
- **The code leaves the address** when its tab goes on to another chart, or to a replay from the
  logbook.

A wrong answer is put down to a misreading only in the table's cases. That's a guess at what you
were thinking, so any other wrong answer is explained, and leaves your levels alone.

If a train that's held first set out on a different track from the late one, slow against fast,
"Nobody is held" is never a misreading. It's the slip "A conflict was overlooked", whose correction
names the train that crosses over. Where older progress has such an answer as a misreading, its row
and the levels stay as they are, and it's shown and replayed as that slip.

| Misreading | The answer | Its replay |
|-|-|-|
| A parallel track read as a conflict | You name a train that's going the late one's way, at a station where the two are on different tracks. This comes before the flat line and spacing. If that train really loses time there, it's a slip instead, and is explained as a knock-on | That train is put on the late one's track, and held there |
| A flat line read as movement | The follower meets the late train where it stands, but you name it at a station farther on, or say nobody | The late train rolls on |
| The opposite track read as a conflict | You name a train that's going the other way | The two meet head on, if they cross near that station |
| Spacing forgotten | The lines are still apart at the first conflict, and you name that train where they're closer, or say nobody when they never touch | The follower runs too close |

## What's proved

The proofs are about what the page works out. None says what it draws, or that the working always
finishes.

**The railway**

- Every timetable has a gap of 3 or 4, and keeps it between trains on the same track, at every
  station that both reach. A train can always be added to a timetable if it keeps that gap. A
  crossing train counts on its old track before Bandra, and on its new one from there.
- The first conflicts that are found are real, none is earlier, and none that ties is left out. None
  is with a train that's on another track at that station, and a delay of no minutes causes none.
- After the delay, the times that the trains really keep still leave the gap at every station. The
  late train loses just the delay. No train is early or makes up time, and none waits a minute
  longer than a train ahead demands, on its own track or at its own signal. A train's signal is that
  of the track that it was on at the station before. Which trains queue for one signal is only
  tested.
- No train is later than the delay itself. One that's ahead of the late train, or going the other
  way, keeps its booked times.
- The trains that the delay is said to touch are exactly the others that are late anywhere, each
  with how late it ends. They include whoever is held first, and there are none if nobody is held.
  Your forecast is faulted for just those that you missed, and those that you named in vain.
- The clock's length is the one that its rule gives, whoever is held. Every train ends its run
  before the clock does, both as it's booked and as it really runs.

**The marking**

- An answer is marked right exactly when it names a first conflict, or says nobody when there are
  none. The train and station of any conflict can be given as an answer.
- "Nobody is held" is a slip whenever a train that's held first set out on the other track. Any
  other wrong answer is put down to each misreading in just the cases in the table above. Finding
  whether a train on the parallel track loses time at that station is only tested.
- Choosing a train, a station or another touched train leaves the other two choices as they were.
- The verdict that's kept for the chart on the desk is the one that this chart gives to that answer.
  That holds for a session that's read from storage too, whatever was stored. A new answer is scored
  and put in the logbook with that verdict.
- Once the chart on the desk is answered, a second answer changes nothing. Nor does an answer to a
  dealt chart that has left the desk.
- Until **Start over**, nothing moves a level, the score or the logbook but the first answer to a
  chart at your level. A chart that's been answered, even in a practice, stays so, and never waits
  on the desk again. No other chart is taken to have been answered. That the page records each
  answer whose truth it shows is only tested.
- Saving your progress and reading it back changes nothing. The JSON that it's stored as is only
  tested.

**The levels**

These are about the chart on the desk, and not one that's just for practice.

- A chart that's waiting on the desk for its answer has the trains of its skill's level.
- After a misreading, that skill isn't mastered, and its level has fewer trains than the chart that
  you misread, or is the thinnest. A right answer moves its skill up exactly one step, from 3 trains
  to 5, 5 to 8, or 8 to 11. It's mastered exactly if that chart had 11 trains.
- No other skill moves, a wrong answer never moves you up, and dealing a chart moves nothing.
- After a misreading, **Next chart** practises that skill. After a slip it gives the same skill
  again, and after a right answer, one of your weakest.
- **Start over** erases your progress only after you've said yes.

**The links**

- A code is worked out from a chart's skill, series, level and seed alone, and is read back as just
  those. No other text is read as that chart, and a code that's cut short is read as none.
- A linked chart goes on the desk exactly if it's at your level and has never been answered. It
  arrives with its skill unnamed. Whether or not it goes on the desk, your levels, score and logbook
  stay as they were.
- An answer to a linked chart is scored like any other exactly if the chart is then at your level
  and has never been answered. Otherwise all that changes is that it has been answered.
- The verdict on a chart that's just for practice is the one that this chart gives to your answer.

## What's checked as the page runs

- A chart is dealt only once it has passed the generator's own checks: that it sets its trap if it
  should, is fair and fits in the hour. It's proved that a Parallel tracks chart that passes has a
  decoy.
- A logbook entry is replayed only if its chart still gives the verdict that was saved, or it's a
  missed crossover that was saved as a misreading. The logbook's rows, the score and the levels are
  read from storage on trust.

## What's only tested

- That the search for a chart ends, and that every chart has an answer that shows its misreading,
  except a Flat lines chart on which nobody is held at the delay's station.
- That the gap's band fits on the clock, and so does the line of a train that's taken to roll on.
- The stations that a train calls at, its halts and its name.
- On four tracks, that stopping trains keep to the slow one, that at most one train crosses, that no
  slope hides another, and that a right answer has its point to itself.
- The mix of answers on Parallel tracks, over 400 charts at each level. Nobody is held on 15% to
  35%, at least a third turn on the crossing train, and the next train to start is right on 25% to
  60% of those that hold somebody.
- The mix on Flat lines, over as many. The next train at the delay's station is right on 45% to 65%,
  nobody is held on at least 10%, and the first hold is elsewhere on at least 10%. On no skill or
  level is one fixed guess right on more than 65%.
- That charts keep their trains, clocks and verdicts, on 100 of each series, and that progress which
  was saved with three skills still opens and replays.
- That the first conflicts match a separate minute-by-minute model, on generated charts.
- Which kind of slip any other wrong answer is, when it's no misreading. Whether a train is said to
  be held there as a knock-on is tested against the truth's strip.
- That a reader who misses nothing but the crossover is never blamed for another skill.
- That the chart that's drawn is the one that gave the verdict beside it, or else is at its skill's
  level or just for practice. This is tested after every event in every page test.
- What the page does with a link: copying it, opening it, saving a practice, and taking the code out
  of the address. A stranger gets the sender's trains, delay and clock, at every level of every
  skill. Seven codes are pinned, and a code with one wrong digit names no chart. test/links.py has
  Chromium refuse to copy, at a phone's width.
- That each tab keeps its link's question, and says whether it counts. Three tabs open links, answer
  them, practise and start over in a drawn order, against a model.
- All that's drawn or written. The lines, labels and marks are read back by the chart's own axes, on
  six unlike charts, half of them on a phone. The question, the corrections, the band and the
  signals are read back with a gap of 4 as well as 3. Single and double lines are read back for each
  route over the four tracks. A hundred charts are answered from the page's words alone.
- That on the chart, no train's name is covered by another or by the delay's label, and that no
  answer's tag covers either. That wherever the replay stops, no name or state on a strip is covered
  by another's or by a train. These are measured in Chromium on busy charts, at three widths. The
  tags and the strips are also tried with every answer to generated charts, by the page's own
  estimate of the lettering. A much wider font than Arial could still make labels touch.
- The replays of wrong answers, the strips, and which train a click means. Trains that meet head on
  are nose to nose, and on the truth's strip no two overlap, even in a queue past the first station.
  That's tried at every quarter of a minute. In between, a train that's changing track can brush the
  corner of one that's next to the crossover.
- That no strip marks a train as held at a green signal. On generated charts, that's tried all
  through the truth, and in the last minute of each answer's replay.
- That no train in the truth passes a red signal, even at the crossover, and that on either strip
  the signal before a lit crossover is green. Both are tried on generated charts.
- The stored JSON, the notice when it can't be read, a second tab, and the layout on a phone. With
  storage full, the notice of unsaved progress is tried after each kind of change.
- That a line has the key's color for its service, and that a signal at danger looks red and a clear
  one green. test/colors.py sees that in Chromium, on the first chart, in light and in dark. It
  also sees that a double line has the paper's color down its middle, on a phone too. No other color
  is tested.

## The code

It's all in site/src. The rules have no vars or views, and their lemmas are in site/src/proofs.

| | |
|-|-|
| The railway | railway, timetable, incident, running |
| The drill | generator, four_tracks, exercise, draft, verdict, forecast, progress, session, wording |
| Links | link, linked |
| Motion and geometry | path, mover, scene, reading, replay, frame, picking |
| Where words go | area, labels, tags, nameplates |
| State | drill, address, playback |
| Views | app, masthead, question, debrief, board, chart, strokes, marks, panels, strip, controls, sharing, skills, logbook |

A chart is saved as the seed that makes it. So a change to the generator changes old charts, and the
page then declines to replay an answer that no longer fits. If that answer is to the chart on the
desk, you're asked a new one, at the level that you're on now. A link holds the seed too, so such a
change would also change the chart that an old link opens. To deal other charts, add a series, as
`Recipe.is_mixed` does.

The page uses Stet's look, icons, dialog, toasts and data table. It leaves out extra/zoomable, since
zooming the chart would take it out of level with the strips. It leaves out widgets/tooltips, since
the label under the pointer belongs to the nearest line and not to an element, and
widgets/shortcuts, since each chart takes only a form and a button or two. A link that can't be
copied is shown beside its chart and not in a dialog, so that the drill can go on. A bad link gets a
notice and not a toast, which could be gone before a new tab is looked at. So does unsaved progress,
since storage's own notice can be dismissed.
