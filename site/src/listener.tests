// A trainee who can't see the chart, and knows only the page's words and the rule in its guide.
// Nothing here calls the page's own rules, so it's marked right only if it was told the truth.
import test_tabs { BrowserTab, css, open_tab }
import ./generator { Crowding, Recipe }
import ./series { Series }
import ./storing { store_chart }
import ./trainee { answer, answer_nobody, headline }

with test_tabs

const going_down: List<Text> = [
  "Dadar", "Matunga Road", "Mahim", "Bandra", "Khar Road", "Santacruz", "Vile Parle", "Andheri",
]

data Visit { train: Text, track: Text, station: Text, arrive: Int, leave: Int }

fn between(text: Str, before: Str, after: Str) -> Text {
  rest = text.cut_text(before).1 else panic("The page doesn't say \"{before}\".")
  rest.cut_text(after).0
}

fn whole(text: Str) -> Int { text.to_int() else panic("{text} isn't a number.") }

// Works out every train's times from sentences such as "F1, Fast, Down, leaves Dadar at 12:02".
// That may go on, "on the Down fast track, and crosses over to the slow at Bandra".
fn booked_visits(tab: BrowserTab) -> List<Visit> {
  var visits = List<Visit>()
  for sentence in tab.name_of(css(".chart")).split_text(". ") {
    [train, service, direction, start, ..] = sentence.split_text(", ") else continue
    line = if direction == "Down" { going_down } else { going_down.reversed() }
    origin = line.find(between(start, "leaves ", " at ")) else panic("It starts off the line.")
    var minute = whole(start.last_bytes(2))
    var track = if sentence.contains(" track") {
      between(sentence, "on the ", " track")
    } else {
      "{direction}"
    }

    for at in origin..line.size {
      if sentence.contains("crosses") and sentence.ends_with(line[at]) {
        track = "{direction} {between(sentence, "over to the ", " at ")}"
      }

      halts = origin < at < line.size - 1 and (service == "Stopping" or line[at] == "Bandra")
      leave = minute + if halts { 1 } else { 0 }
      visits.push(Visit { train, track, station: line[at], arrive: minute, leave })
      minute = leave + if service == "Fast" { 1 } else { 2 }
    }
  }

  visits
}

// The visits that were booked after the late train's, and are now inside the gap behind it.
fn held_visits(tab: BrowserTab) -> List<Visit> {
  situation = tab.texts(css(".situation"))[0]
  late = situation.cut(' ').0
  kept_at = between(situation, " is kept at ", " for ")
  delay = whole(between(situation, " for ", " extra"))
  gap = whole(between(situation, "The gap is ", " minutes"))

  visits = booked_visits(tab)
  var held = List<Visit>(), lateness = 0
  for ahead in visits.filter(visit => visit.train == late) {
    if ahead.station == kept_at { lateness = delay }
    held.extend(visits.filter(visit => {
      (visit.track, visit.station) == (ahead.track, ahead.station)
        and ahead.leave < visit.arrive < ahead.leave + lateness + gap
    }))
  }

  held
}

test "whoever follows the page's own words is marked right, at every level of every series" {
  set_time_limit(120s)
  series = Series.all[each(0..Series.all.size)]
  tab = open_tab("/")
  for crowding in Crowding.all {
    for seed in 0..5 {
      store_chart(tab, Recipe.of(series, crowding, seed))
      match held_visits(tab).min_by(visit => visit.arrive) {
        some(first) => answer(tab, first.train, first.station)
        none => answer_nobody(tab)
      }

      expect headline(tab) == "Read correctly"
    }
  }
}
