# Reviews

## 2027-01-09, a second look

**No bug found.** The points in the review below still stand, and aren't repeated.

### What was tried

- Seeds of up to nine digits, as the drill deals them. On 96,000 charts the search ended, and no
  train lost time before the first conflict. On 19,200, the truth's trains kept apart and passed no
  red signal, and every answer was marked and explained. The project's own checks of labels, clicks,
  replays and wording held on 9,600.
- Two random sessions in the built page, of about 4,700 steps in all, mixing answers, links, bad
  links, practices and replays. Some 490 verdicts agreed with a separate model that reads only the
  page's words. The lists always matched the mark on the chart, and only an answer that counted
  changed a level, the score or the logbook.
- Taps after turning a phone, answering by keyboard alone, and high contrast. Every row of a full
  logbook, replayed after each sort. A double click or tap on a replay's **Back to the drill**,
  which is where **Run the trains** comes back.
- Going to another page and back while a second tab moved on, storage that fills partway through,
  and links with bad escapes, Devanagari digits or 50,000 characters. By arithmetic, no code with
  one wrong digit names a chart.

### For the owner to decide

Each of these was seen. Nothing in the spec or README.md rules it out, but it could hurt someone.

1. **Flat lines can be mastered without looking at a chart.** Press its **Practise**, and name the
   train whose number is 2 more than the late one's, at the station that the question gives. Three
   such answers took a newcomer to "Flat lines: mastered". That guess was right on 398 of 400 Flat
   lines charts, and on at most a quarter of any other skill's at any level.
2. **Missing a crossover can cost all of Flat lines.** Master Flat lines, leave Parallel tracks at
   Midday, and open `#chart=19-97550`. F7 crosses in behind S1, so someone who misses that says
   "Nobody is held". That's called "Flat line read as movement". Flat lines falls from Mastered to
   Dawn, below a newcomer's level, and Parallel tracks is neither thinned nor practised.
3. **Full storage may be owned up to only once.** Answer the first chart, fill the site's storage,
   answer another, and dismiss "Your changes couldn't be saved on this device". Five more answers
   brought no warning and showed "7 right out of 7". After a reload it was "1 right out of 1".

### Smaller things

- In high contrast, the key shows Fast and Stopping alike, and has no sample for "Crosses over". The
  chart itself keeps its colors.

## 2027-01-09, after chart links

**No bug found.**

### What was tried

- 6,400 charts, 400 for each skill at each level, against a separate model of the spec. The gaps,
  the right answers and the ties all agreed. Every possible answer was marked and its replay built,
  with no panic. In the truth, no train passed a red signal or was held at a green one.
- The built page in Chromium, at widths from 320 to 2560. About 300 of those charts were opened by
  link and answered rightly with the mouse, ties included, and all were marked right.
- Links with huge and negative seeds, with a query, and with text added. The same link twice,
  reloads, Back and Forward, two tabs, and double clicks on **Back to the drill**.
- Blocked storage, spoiled storage, a logbook past 50, and **Start over** during another tab's
  replay.

### For the owner to decide

Each of these was seen. README.md or the ticket allows it, but it could hurt someone.

1. **A chart can count after its truth has been seen.** As a newcomer, open `#chart=5-35458`, which
   is just for practice, and give any answer to see the truth. Go back, answer the first chart with
   F5 at Vile Parle, and open the link again. F10 at Mahim now counts, and moves Spacing up to 11
   trains. A chart that has dropped off the logbook, after 50 more answers, counts again too.
2. **A second link silently replaces the first, even in another tab.** As a newcomer, open
   `#chart=15-84444` and choose F7 at Bandra. Open `#chart=7-83337` in a second tab. The first tab
   now shows the second chart, with no notice, and its code and the half-made answer are gone. So a
   class that opens several links in tabs gets the last one in each, if they're at their level.
3. **One unreadable logbook row resets every level.** Storing
   `{"progress":{"flat":3},"logbook":[{}]}` as `session` puts Flat lines back at Midday. The page
   says so, but offers no way to get the old progress back.
4. **A forecast can be faulted for a siding train that a controller might have let go.** On
   `#chart=1321-74593`, S6 is due out of the siding at 16:27, when the late S4 is still at Khar
   Road. The truth keeps it there until 16:35, and says "You missed S6".

### Smaller things

- A train that's held at a platform can have a green signal ahead of it for a moment, while the
  train in front pulls into the next station. It happens on about one chart in 18, such as
  `#chart=1056-50402` just before 05:12. README.md says that such a train isn't at a signal.
- A wrong answer's strip can draw two trains on top of each other. Answer S8 at Dadar on
  `#chart=1321-74593`, and see S4 and S6 at 16:32.
- README.md said that ties come from the siding, but the crossover makes a few too, as on
  `#chart=1070-71168`. Both answers are accepted.
