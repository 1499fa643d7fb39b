// Several tabs at once. They share the desk, and each keeps its own link or replay.
import random
import test_tabs { BrowserTab, css, open_tab }
import ./generator { Crowding }
import ./known_charts {
  crossing_link, crush_link, evening_link, first_delay, first_link, midday_link, older_flat_link,
}
import ./progress { Progress }
import ./saved { Saved }
import ./session { Session }
import ./storing { store_session }
import ./trainee {
  answer, answer_nobody, captions, erase_progress, has_empty_logbook, headline,
  is_just_for_practice, level, levels, move_on, results, says_answered_before, score, situation,
}

with test_tabs

test "a second tab follows the first, and drops its half-made answer" {
  (first, second) = (open_tab("/"), open_tab("/"))
  second.click("Nobody is held")
  answer(first, "F5", "Vile Parle")
  expect headline(second) == "Read correctly"
  move_on(first)
  expect second.is_disabled("Run the trains")
}

// The session that another tab saves when it misreads the first chart, and perhaps moves on.
fn misread_elsewhere(moves_on: Bool) -> Saved {
  var other = Session.restore(Saved {})
  other.record(other.recipe, :held(2, :andheri))
  if moves_on { other.advance(1) }
  other.saved()
}

test "a tab that hasn't heard of another's answer can't answer that chart again" {
  tab = open_tab("/")
  store_session(tab, misread_elsewhere(false), is_heard: false)
  answer(tab, "F5", "Vile Parle")
  expect headline(tab) == "Spacing forgotten" and score(tab) == "0 right out of 1"
  expect captions(tab) == ["F5 at Andheri", "F5 at Vile Parle"]
}

test "an answer to a chart that another tab has moved on from isn't given to the new one" {
  tab = open_tab("/")
  store_session(tab, misread_elsewhere(true), is_heard: false)
  answer_nobody(tab)
  expect tab.count(css(".chart .train")) == 3 and tab.is_disabled("Run the trains")
  expect score(tab) == "0 right out of 1"
}

test "each tab keeps its own link's chart, which counts if it's at the level when it's answered" {
  set_time_limit(120s)
  first = open_tab(midday_link)
  first.type("Train", "F7")
  first.type("Station", "Bandra")
  (second, third) = (open_tab(older_flat_link), open_tab(crossing_link))
  tabs = [first, second, third]
  expect tabs.map(tab => "{situation(tab).cut_text(" for ").0}")
    == ["F5 is kept at Mahim", "S2 is kept at Vile Parle", "S1 is kept at Vile Parle"]
  expect tabs.map(tab => tab.address()) == [midday_link, older_flat_link, crossing_link]
  expect not tabs.any(tab => is_just_for_practice(tab))

  first.click("Run the trains")
  expect first.is_visible("Parallel tracks: up to 8 trains")
  answer(second, "S4", "Vile Parle")
  expect second.is_visible("Flat lines: up to 8 trains")
  expect score(second) == "2 right out of 2"
  expect is_just_for_practice(third)
  answer(third, "F7", "Vile Parle")
  expect headline(third) == "Read correctly" and results(third).size == 2
}

test "a link that's answered in another tab is still asked in this one, just for practice" {
  set_time_limit(120s)
  (tab, other) = (open_tab(midday_link), open_tab("/"))
  if each(false, true) { tab.reload() }
  tab.click("Nobody is held")
  answer(other, "F7", "Bandra")
  expect says_answered_before(tab)
  tab.click("Run the trains")
  expect captions(tab) == ["Nobody is held", "F7 at Bandra"] and is_just_for_practice(tab)
  expect score(tab) == "1 right out of 1" and headline(other) == "Read correctly"
}

test "once a link has counted, its code leaves the address when another tab moves on" {
  set_time_limit(120s)
  (tab, other) = (open_tab(midday_link), open_tab("/"))
  answer(tab, "F7", "Bandra")
  expect headline(other) == "Read correctly" and tab.address() == midday_link
  move_on(other)
  expect tab.address() == "/" and situation(tab) == situation(other)
}

test "another tab's answers don't disturb a chart that's just for practice" {
  set_time_limit(120s)
  (tab, other) = (open_tab(crush_link), open_tab("/"))
  tab.type("Station", "Mahim")
  answer(other, "F5", "Vile Parle")
  move_on(other)
  expect is_just_for_practice(tab)
    and tab.value("Station") == "mahim"
    and tab.address() == crush_link
  tab.click("Back to the drill")
  expect situation(tab) == situation(other)
}

test "another tab's answer just for practice keeps this one's draft, and uses up the chart here" {
  (tab, other) = (open_tab("/"), open_tab(evening_link))
  tab.type("Station", "Mahim")
  answer_nobody(other)
  expect tab.value("Station") == "mahim"
  tab.visit(evening_link)
  expect says_answered_before(tab)
}

test "a tab that hasn't heard of a change of level still opens the link by the new one" {
  set_time_limit(120s)
  tab = open_tab("/")
  (rung, address, counts) =
    each((2, midday_link, false), (3, crush_link, true), (1, midday_link, true))
  store_session(tab, Saved { progress: Progress { flat: 0, parallel: rung } }, is_heard: false)
  tab.visit(address)
  expect is_just_for_practice(tab) != counts and tab.address() == address
  expect tab.count(css("figure line.rail")) == 4
}

test "a tab that hasn't heard of a change of level still counts its answer by the new one" {
  set_time_limit(120s)
  (address, train, rung, counts) = each((midday_link, "F7", 2, false), (crush_link, "F8", 3, true))
  tab = open_tab(address)
  expect is_just_for_practice(tab) == counts
  store_session(tab, Saved { progress: Progress { parallel: rung } }, is_heard: false)
  answer(tab, train, "Bandra")
  expect headline(tab) == "Read correctly" and is_just_for_practice(tab) != counts
  expect results(tab).size == if counts { 1 } else { 0 }
}

test "a verdict that was just for practice stays as it was, though the level catches up with it" {
  set_time_limit(120s)
  tab = open_tab(evening_link)
  answer(tab, "F10", "Mahim")
  other = open_tab("/")
  answer(other, "F5", "Vile Parle")
  expect level(tab, :spacing) == "Evening, 8 trains" and headline(tab) == "Read correctly"
  expect is_just_for_practice(tab) and not says_answered_before(tab)
  tab.reload()
  expect tab.is_visible("Run the trains") and says_answered_before(tab)
  expect score(tab) == "1 right out of 1"
}

test "starting over in another tab keeps a link's half-made answer, which then counts" {
  set_time_limit(120s)
  other = open_tab("/")
  answer(other, "F5", "Vile Parle")
  tab = open_tab(first_link)
  expect is_just_for_practice(tab)
  tab.type("Train", "F5")
  tab.type("Station", "Vile Parle")
  erase_progress(other)
  expect tab.address() == first_link and not is_just_for_practice(tab)
  tab.click("Run the trains")
  expect tab.is_visible("Spacing: up to 8 trains") and score(tab) == "1 right out of 1"
}

test "starting over in another tab leaves a replay running, over an empty logbook" {
  set_time_limit(120s)
  other = open_tab("/")
  answer(other, "F5", "Vile Parle")
  tab = open_tab("/")
  tab.click("Replay chart 1")
  erase_progress(other)
  expect tab.is_visible("Replaying chart 1") and headline(tab) == "Read correctly"
  expect has_empty_logbook(tab)
  tab.click("Back to the drill")
  expect situation(tab) == first_delay and levels(tab) == List.filled(4, "Midday, 5 trains")
}

// Each link's skill is its place among the cards, and its train and station are the right answer.
table Link | address: Str    | skill: Size | level: Crowding | delay: Str                 | train: Str | station: Str {
  flat     | older_flat_link | 0           | :midday         | "S2 is kept at Vile Parle" | "S4"       | "Vile Parle"
  first    | first_link      | 2           | :midday         | "S3 is kept at Bandra"     | "F5"       | "Vile Parle"
  evening  | evening_link    | 2           | :evening        | "S8 is kept at"            | "F10"      | "Mahim"
  parallel | midday_link     | 3           | :midday         | "F5 is kept at Mahim"      | "F7"       | "Bandra"
  crossing | crossing_link   | 3           | :midday         | "S1 is kept at Vile Parle" | "F7"       | "Vile Parle"
}

// A tab that's asking a link's question answers it. Any other does what the step says.
type Deed = open(Link) | practise | start_over
data Step { tab: Size, deed: Deed }

// Each step takes Chromium about a second, so these come from a few seeds.
fn draw_steps(seed: Int) -> List<Step> {
  var rng = random.new(seed)
  deeds = Link.all.map(link => Deed.open(link)) + [Deed.practise, :start_over]
  List.filled_by(20, _ => Step { tab: rng.below(3), deed: deeds[rng.below(deeds.size)] })
}

// What a browser should know, and the link that each of its tabs is asking.
type Model {
  asking: [Link?; 3] = [none; 3],
  rungs: [Int; 4] = [1; 4],
  answered: Set<Link> = Set(),
  score: Int = 0,
}

fn Model.counts(self, link: Link) -> Bool {
  @rungs[link.skill] == Int(link.level) and not @answered.has(link)
}

fn take_step(tab: BrowserTab, step: Step, edit model: Model) {
  if model.asking[step.tab].take() is some(link) {
    tab.click("Run the trains")
    expect headline(tab) == "Read correctly" and is_just_for_practice(tab) != model.counts(link)
    if model.counts(link) {
      model.rungs[link.skill] += 1
      model.score += 1
    }

    model.answered.add(link)
    return
  }

  match step.deed {
    :open(link) => {
      tab.visit(link.address)
      tab.type("Train", link.train)
      tab.type("Station", link.station)
      model.asking[step.tab] = link
    }
    :start_over if model.score > 0 => {
      erase_progress(tab)
      model = Model { asking: model.asking }
    }
    else => tab.click("Practise Opposite tracks")
  }
}

test "whatever other tabs do, a link keeps its question, and counts just when it should" {
  set_time_limit(120s)
  tabs = [open_tab("/"), open_tab("/"), open_tab("/")]
  for tab in tabs { tab.set_reduced_motion(true) }
  var model = Model {}
  for step in draw_steps(each(0..4)) {
    tab = tabs[step.tab]
    take_step(tab, step, edit model)
    expect results(tab).size == model.score
    expect tab.count(css(".lamps .lit")) == model.rungs.sum()
    for index, other in tabs {
      link = model.asking[index] else continue
      expect situation(other).starts_with(link.delay) and other.address() == link.address
      expect other.is_enabled("Run the trains")
        and is_just_for_practice(other) != model.counts(link)
    }
  }
}
