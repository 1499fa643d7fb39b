# Reviews

## 2027-01-09, after chart links

**No bug found.**

### What was tried

- 6,400 charts, 400 for each skill at each level, against a separate model of the spec. The gaps,
  the right answers and the ties all agreed. Every possible answer was marked and its replay built,
  with no panic. In the truth, no train passed a red signal or was held at a green one.
- The built page in Chromium, at widths from 320 to 2560. About 300 of those charts were opened by
  link and answered rightly with the mouse, ties included, and all were marked right.
- Links with huge and negative seeds, with a query, and with text added. The same link twice,
  reloads, Back and Forward, two tabs, and double clicks on **Back to the drill**.
- Blocked storage, spoiled storage, a logbook past 50, and **Start over** during another tab's
  replay.

### For the owner to decide

Each of these was seen. README.md or the ticket allows it, but it could hurt someone.

1. **A chart can count after its truth has been seen.** As a newcomer, open `#chart=5-35458`, which
   is just for practice, and give any answer to see the truth. Go back, answer the first chart with
   F5 at Vile Parle, and open the link again. F10 at Mahim now counts, and moves Spacing up to 11
   trains. A chart that has dropped off the logbook, after 50 more answers, counts again too.
2. **A second link silently replaces the first, even in another tab.** As a newcomer, open
   `#chart=15-84444` and choose F7 at Bandra. Open `#chart=7-83337` in a second tab. The first tab
   now shows the second chart, with no notice, and its code and the half-made answer are gone. So a
   class that opens several links in tabs gets the last one in each, if they're at their level.
3. **One unreadable logbook row resets every level.** Storing
   `{"progress":{"flat":3},"logbook":[{}]}` as `session` puts Flat lines back at Midday. The page
   says so, but offers no way to get the old progress back.
4. **A forecast can be faulted for a siding train that a controller might have let go.** On
   `#chart=1321-74593`, S6 is due out of the siding at 16:27, when the late S4 is still at Khar
   Road. The truth keeps it there until 16:35, and says "You missed S6".

### Smaller things

- A train that's held at a platform can have a green signal ahead of it for a moment, while the
  train in front pulls into the next station. It happens on about one chart in 18, such as
  `#chart=1056-50402` just before 05:12. README.md says that such a train isn't at a signal.
- A wrong answer's strip can draw two trains on top of each other. Answer S8 at Dadar on
  `#chart=1321-74593`, and see S4 and S6 at 16:32.
- README.md said that ties come from the siding, but the crossover makes a few too, as on
  `#chart=1070-71168`. Both answers are accepted.
