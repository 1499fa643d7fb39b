// The state of the drill, and the steps that change it.
import storage
import widgets/toasts
import ./address
import ./draft { Draft }
import ./exercise { Exercise }
import ./generator { Recipe }
import ./linked { Linked }
import ./older_saves
import ./railway { Station }
import ./saved { Saved }
import ./session { Session }
import ./showing { Sheet, Showing }
import ./verdict { Answer, Misreading }

// This stands in for as long as nothing that can be read is stored.
var fresh = Saved {}

live saved =
  storage.slot("session", @fresh, shows_notice: false, on.outside_change: follow_other_tab())

pub live is_unsaved = @saved.has_failed

// What's stored couldn't be read, and there's been no answer or press of Practise since. If storage
// is full, the unreadable text outlasts that, but the slot then has a value of its own.
pub live has_lost_progress = @saved.is_unreadable and @saved.found is none

// Each half-made answer is kept by its chart, so that no other chart can be given it.
var drafts = Map<Recipe, Draft>()

pub var showing = Showing.desk

pub live current = Session.restore(@saved.value)

// This reads the session only where it has to, since a large one is slow to restore.
live sheet = match @showing {
  :desk => Sheet { recipe: @current.recipe, marked: @current.attempt?.marked(), worth: :counts }
  :replay(attempt) => Sheet { recipe: attempt.recipe, marked: attempt.marked(), worth: :counts }

  // Until it's answered, a link's worth follows what other tabs do.
  :link(link) => Sheet {
    recipe: link.recipe,
    marked: link.outcome?.marked,
    worth: link.outcome?.worth else @current.worth(link.recipe),
  }
}

pub live recipe = @sheet.recipe
pub live marked = @sheet.marked
pub live worth = @sheet.worth
pub live shown = Exercise(@recipe)

pub live draft = @drafts.get(@recipe) else Draft()
pub live drafted_answer = if @marked is none { @draft.answer(@shown.incident) } else { none }

// The chart that's drawn is the one that gave the verdict beside it, or else is at its skill's
// level, or is just for practice.
tested claim match @marked {
  some(marked) => marked.recipe == @shown.recipe
    and verdict.judge(@shown.incident, marked.answer) == marked.verdict
  none if @worth != :counts => @showing.linked_chart() == @shown.recipe
  none =>
    @shown.incident.timetable.trains.size == @current.progress.crowding(@shown.recipe.trap).trains
}

task follow_links {
  // A reload leaves the verdict on the desk as it was.
  if address.chart != @current.attempt?.recipe or not address.is_revisit() { follow_address() }
  loop {
    await Window.wait_for(["popstate"])
    follow_address()
  }
}

fn follow_address() {
  if address.chart is some(chart) {
    open_link(chart)
  } else if address.is_bad_link {
    Window.scroll_into_view("desk")
  } else if @showing is :link(_) {
    return_to_drill()
  }
}

fn open_link(chart: Recipe) {
  // It's shown first, so that news from another tab doesn't take its code out of the address.
  @showing = :link(Linked(chart))
  @saved.read_again()
  if @worth == :counts { take_up(chart) }
  @drafts.swap_remove(chart)
  go_to_desk()
}

fn take_up(chart: Recipe) {
  if @has_lost_progress {
    // Saving would take away the notice before it had been seen.
    var session = copy @current
    session.take_up(chart)
    @fresh = session.saved()
  } else {
    change_session((edit it) => it.take_up(chart))
  }
}

fn follow_other_tab() {
  own = @showing.linked_chart()
  waiting = if @current.attempt is none { @current.recipe } else { none }
  @drafts.retain((chart, _) => chart == own or chart == waiting)

  // A code stays only with this tab's own chart, or with that chart's verdict.
  if address.chart != (own else @marked?.recipe) { address.drop_code() }
}

pub fn choose_train(train: Size?) { change_draft((edit it) => it.choose_train(train)) }

pub fn choose_station(station: Station?) { change_draft((edit it) => it.choose_station(station)) }

pub fn choose_call(train: Size, station: Station) {
  choose_train(train)
  choose_station(station)
}

pub fn toggle_nobody() { change_draft((edit it) => it.toggle_nobody()) }

pub fn toggle_other(train: Size) { change_draft((edit it) => it.toggle_other(train)) }

fn change_draft(step: pure fn(edit Draft)) {
  chart = @recipe
  step(edit @drafts.get_or_insert(chart, Draft()))
}

pub fn submit() {
  // No truth is shown without the session knowing of it.
  tested claim if @marked is some(marked) { @current.has_answered(marked.recipe) }

  answer = @drafted_answer else return
  (chart, others) = (@recipe, @draft.touched_later())
  if @showing is :link(_) {
    answer_link(chart, answer, others)
  } else {
    change_session((edit it) => it.record(chart, answer, others: others))
  }

  close_question(chart)
}

// Once its answer has counted, the link's chart is the one on the desk.
fn answer_link(chart: Recipe, answer: Answer, others: [Size]) {
  earned = change_session((edit it) => it.record_linked(chart, answer, others))
  @showing = if earned == :counts {
    :desk
  } else {
    :link(Linked.answered(chart, answer, others, earned))
  }
}

fn close_question(chart: Recipe) {
  @drafts.swap_remove(chart)
  if address.chart != @recipe { address.drop_code() }
  go_to_desk()
  outlast_double_click()
}

// Next appears where Run was, so the second half of a double click would skip the replay.
action outlast_double_click() {
  restart if running

  await sleep(400ms)
}

pub fn next_chart() {
  if outlast_double_click.running { return }
  seed = new_seed()
  change_session((edit it) => it.advance(seed))
  open_question()
}

pub fn practise(skill: Misreading) {
  seed = new_seed()
  change_session((edit it) => it.practise(skill, seed))
  open_question()
}

pub fn start_over() {
  @saved.set(Saved {})
  open_question()
}

pub fn review(number: Size) {
  entry = @current.logbook.first_where(it => it.number == number) else return
  today = older_saves.as_marked_today(entry) else {
    toasts.show("That chart was saved by another version of the page, and can't be replayed.")
    return
  }

  @showing = :replay(today)
  address.drop_code()
  go_to_desk()
}

pub fn return_to_drill() {
  @showing = :desk
  address.drop_code()
  go_to_desk()
}

fn change_session<R: Owned>(step: pure fn(edit Session) -> R) -> R {
  @saved.change(stored => {
    var newest = Session.restore(stored)
    outcome = step(edit newest)
    stored = newest.saved()
    outcome
  })
}

fn open_question() {
  @drafts.clear()
  return_to_drill()
}

// The control that was pressed may have gone, or be far down the page, so the focus and the view
// move to the heading that has just changed.
fn go_to_desk() {
  Window.focus(if @marked is none { "prompt" } else { "verdict" })
  Window.scroll_into_view("desk")
}

fn new_seed() -> Size { Random.below(1_000_000_000) }
