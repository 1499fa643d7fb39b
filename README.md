# Reading the Train Graph

A drill for trainee railway controllers, on the Dadar to Andheri stretch of Mumbai's Western line.
Each train is a line through time and stations. One train is delayed, and you say where it first
holds up another. Two track strips then run your answer beside the truth.

Click a line where it reaches a station, or choose from the lists, or say that nobody is held. Then
press **Run the trains**. The slider under the chart winds the replay back and forth.

A right answer crowds that skill's charts, from 3 trains up to 11. A misreading thins them, and is
practised next. Your progress and your last 50 answers stay in your browser.

    stet run --watch    # serves it at http://127.0.0.1:8080
    stet prove          # proves the claims
    stet test           # runs the tests, some of them in Chromium
    stet release        # writes the site to site/dist

It's written in Stet, whose pages are experimental. It has been tried only in Chromium. The stations
are real, but the times, the even spacing and the two tracks are a simplification.

## The rules

The brief leaves most of these open, so they're this page's choices.

- **The gap** is 3 or 4 minutes, and each chart states it. It's counted at stations, from one train
  leaving to the next on its track arriving or running through. Exactly the gap is enough.
- **Trains keep their booked order** on each track, and make up no time.
- **A conflict** is a train that's due at a station less than the gap after the late one leaves. Its
  minute is the one in which it's due. The first conflict has the earliest minute, and if several
  share that, any of them is right. Ties come from trains that start out of the siding at Bandra.
- **Lines on different tracks never conflict,** wherever they cross.
- **A held train waits** at the signal before the station, and may hold up others in turn. Charts of
  8 or 11 trains also ask which those are. That's marked, but doesn't move you up or down.
- **The thinnest charts shade the gap,** and the most crowded leave you to carry the late line on.
  Reading one of those masters its skill, until you make that misreading again.

A wrong answer is put down to a misreading only in these cases. That's a guess at what you were
thinking, so any other wrong answer is explained, and leaves your levels alone.

| Misreading | The answer | Its replay |
|-|-|-|
| A flat line read as movement | The follower meets the late train where it stands, but you name a station farther on, or nobody | The late train rolls on |
| The opposite track read as a conflict | You name a train that's going the other way | The two meet head on, if they cross near that station |
| Spacing forgotten | You name a later station where the lines are closer, or nobody when they never touch | The follower runs too close |

## What's proved

- Every timetable keeps its gap between trains on the same track, at every station that both reach.
  A train is refused only if it would break that.
- The first conflicts that are found are real, none is earlier, and none that ties is left out. None
  is on the other track, and a delay of no minutes causes none.
- An answer is marked right exactly when it names one of those, or says nobody when there are none.
  It's marked as the opposite track exactly when it names a train on that track.
- After the delay, the times that the trains really keep still leave the gap at every station.
- After a misreading, that skill's level has fewer trains than the level you were answering at, or is
  the thinnest. After a right answer it has more, or is mastered. A wrong answer never moves you up,
  and only a right answer at the most crowded level masters a skill.
- A second answer to a chart that has been answered, or to one that's no longer on the desk, changes
  nothing.

## What's only tested

- That the search for a chart ends, and that the chart has its level's trains and sets its trap.
- That the first conflicts match a separate minute-by-minute model, on generated charts.
- Which trains a delay touches in the end, and by how much.
- Telling a flat line from forgotten spacing, and choosing which skill comes next.
- All that's drawn or written, including the stated gap, the lines, the strips and their signals, and
  which train a click means.
- Saving, a second tab, full storage, and the layout on a phone.

## The code

It's all in site/src. The rules have no vars or views.

| | |
|-|-|
| The railway | railway, timetable, incident, running |
| The drill | generator, exercise, draft, verdict, forecast, progress, session, wording |
| Motion and geometry | path, mover, scene, reading, replay, frame, picking |
| State | drill, playback |
| Views | app, masthead, question, debrief, board, chart, marks, panels, strip, controls, skills, logbook |

A chart is saved as the seed that makes it. So a change to the generator changes old charts, and the
page then declines to replay an answer that no longer fits.

The page uses Stet's look, icons, dialog, toasts and data table. It leaves out extra/zoomable, since
zooming the chart would take it out of level with the strips. It leaves out widgets/tooltips, since
the label under the pointer belongs to the nearest line and not to an element, and widgets/shortcuts,
since each chart takes only a form and one button.
