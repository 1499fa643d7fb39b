// Links that are open in several tabs at once.
import json
import random
import test_tabs { BrowserTab, css, open_tab }
import ./generator { Crowding }
import ./progress { Progress }
import ./session { Saved }
import ./trainee { answer, headline, situation }

with test_tabs

const label = "Just for practice"

test "each tab keeps its own link's chart, which counts if it's at the level when it's answered" {
  set_time_limit(120s)
  first = open_tab("/#chart=15-84444")
  first.type("Train", "F7")
  first.type("Station", "Bandra")
  (second, third) = (open_tab("/#chart=7-83337"), open_tab("/#chart=19-97550"))
  tabs = [first, second, third]
  expect tabs.map(tab => situation(tab).cut_text(" for ").0 + tab.address()) == [
    "F5 is kept at Mahim/#chart=15-84444",
    "S2 is kept at Vile Parle/#chart=7-83337",
    "S1 is kept at Vile Parle/#chart=19-97550",
  ]
  expect not tabs.any(tab => tab.is_visible(label))

  first.click("Run the trains")
  expect first.is_visible("Parallel tracks: up to 8 trains")
  answer(second, "S4", "Vile Parle")
  expect second.is_visible("Flat lines: up to 8 trains")
  expect second.texts(css(".score")) == ["2 right out of 2"]
  expect third.is_visible(label)
  answer(third, "F7", "Vile Parle")
  expect headline(third) == "Read correctly" and third.count(css(".logbook .result")) == 2
}

test "a link that's answered in another tab is still asked in this one, just for practice" {
  set_time_limit(120s)
  (tab, other) = (open_tab("/#chart=15-84444"), open_tab("/"))
  if each(false, true) { tab.reload() }
  tab.click("Nobody is held")
  answer(other, "F7", "Bandra")
  expect tab.has_text(css("#desk"), "You've answered this chart before.")
  tab.click("Run the trains")
  expect tab.texts(css("figcaption")) == ["Nobody is held", "F7 at Bandra"]
    and tab.is_visible(label)
  expect tab.texts(css(".score")) == ["1 right out of 1"] and headline(other) == "Read correctly"
}

test "a tab that hasn't heard of a change of level still counts its answer by the new one" {
  set_time_limit(120s)
  (code, train, rung, counts) = each(("15-84444", "F7", 2, false), ("18-60093", "F8", 3, true))
  tab = open_tab("/#chart={code}")
  expect tab.is_visible(label) == counts
  stored = json.encode(Saved { progress: Progress { parallel: rung } })
  tab.store(:local, "session", stored, is_heard: false)
  answer(tab, train, "Bandra")
  expect headline(tab) == "Read correctly" and tab.is_visible(label) != counts
  expect tab.count(css(".logbook .result")) == if counts { 1 } else { 0 }
}

test "a link that counts keeps its half-made answer through a replay" {
  tab = open_tab("/")
  answer(tab, "F5", "Vile Parle")
  tab.visit("/#chart=15-84444")
  tab.type("Station", "Mahim")
  tab.click("Replay chart 1")
  tab.click("Back to the drill")
  expect situation(tab).starts_with("F5 is kept at Mahim") and tab.value("Station") == "mahim"
}

// Each link's skill is its place among the cards, and its train and station are the right answer.
table Link | code: Str  | skill: Size | level: Crowding | delay: Str                 | train: Str | station: Str {
  flat     | "7-83337"  | 0           | :midday         | "S2 is kept at Vile Parle" | "S4"       | "Vile Parle"
  first    | "20-34204" | 2           | :midday         | "S3 is kept at Bandra"     | "F5"       | "Vile Parle"
  evening  | "5-35458"  | 2           | :evening        | "S8 is kept at"            | "F10"      | "Mahim"
  parallel | "15-84444" | 3           | :midday         | "F5 is kept at Mahim"      | "F7"       | "Bandra"
  crossing | "19-97550" | 3           | :midday         | "S1 is kept at Vile Parle" | "F7"       | "Vile Parle"
}

// A tab that's asking a link's question answers it. Any other does what the step says.
type Deed = open(Link) | practise | start_over
data Step { tab: Size, deed: Deed }

// Each step takes Chromium about a second, so these come from a few seeds.
fn draw_steps(seed: Int) -> List<Step> {
  var rng = random.new(seed)
  deeds = Link.all.map(link => Deed.open(link)) + [Deed.practise, :start_over]
  List.filled_by(20, _ => Step { tab: rng.below(3), deed: deeds[rng.below(deeds.size)] })
}

// What the ticket says that a browser knows, and the link that each of its tabs is asking.
type Model {
  asking: [Link?; 3] = [none; 3],
  rungs: [Int; 4] = [1; 4],
  seen: Set<Link> = Set(),
  score: Int = 0,
}

fn Model.counts(self, link: Link) -> Bool {
  @rungs[link.skill] == Int(link.level) and not @seen.has(link)
}

fn take_step(tab: BrowserTab, step: Step, edit model: Model) {
  if model.asking[step.tab].take() is some(link) {
    tab.click("Run the trains")
    expect headline(tab) == "Read correctly" and tab.is_visible(label) != model.counts(link)
    if model.counts(link) {
      model.rungs[link.skill] += 1
      model.score += 1
    }

    model.seen.add(link)
    return
  }

  match step.deed {
    :open(link) => {
      tab.visit("/#chart={link.code}")
      tab.type("Train", link.train)
      tab.type("Station", link.station)
      model.asking[step.tab] = link
    }
    :start_over if model.score > 0 => {
      tab.click("Start over")
      tab.click("Erase")
      model = Model { asking: model.asking }
    }
    else => tab.click("Practise Opposite tracks")
  }
}

test "whatever other tabs do, a link keeps its question, and counts just when it should" {
  set_time_limit(120s)
  tabs = [open_tab("/"), open_tab("/"), open_tab("/")]
  for tab in tabs { tab.set_reduced_motion(true) }
  var model = Model {}
  for step in draw_steps(each(0..4)) {
    tab = tabs[step.tab]
    take_step(tab, step, edit model)
    expect tab.count(css(".logbook .result")) == model.score
    expect tab.count(css(".lamps .lit")) == model.rungs.sum()
    for index, other in tabs {
      link = model.asking[index] else continue
      expect situation(other).starts_with(link.delay) and other.address().ends_with(link.code)
      expect other.is_enabled("Run the trains") and other.is_visible(label) != model.counts(link)
    }
  }
}
