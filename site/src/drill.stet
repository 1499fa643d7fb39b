// The state of the drill, and the steps that change it.
import storage
import ./draft { Draft }
import ./exercise { Exercise }
import ./railway { Station }
import ./session { Session }
import ./verdict { Misreading }

live saved = storage.slot("session", Session {}, on.outside_change: @draft = Draft {})

pub var draft = Draft {}

pub live current = @saved.value
pub live recipe = @current.recipe
pub live shown = Exercise(@recipe)
pub live attempt = @current.attempt
pub live drafted_answer = @draft.answer(@shown.incident)

pub fn choose_train(train: Size?) { @draft.choose_train(@shown.incident, train) }

pub fn choose_station(station: Station?) { @draft.choose_station(station) }

pub fn choose_call(train: Size, station: Station) {
  choose_train(train)
  choose_station(station)
}

pub fn toggle_nobody() { @draft.toggle_nobody() }

pub fn submit() {
  answer = @drafted_answer else return
  (answered, outcome) = (@recipe, verdict.judge(@shown.incident, answer))
  @saved.change(it => it.record(answered, answer, outcome))
  Window.focus("verdict")
}

pub fn next_chart() {
  seed = new_seed()
  @saved.change(it => it.advance(seed))
  open_question()
}

pub fn practise(skill: Misreading) {
  seed = new_seed()
  @saved.change(it => it.practise(skill, seed))
  open_question()
  Window.scroll_to("top")
}

fn open_question() {
  @draft = Draft {}
  Window.focus("prompt")
}

fn new_seed() -> Size { Random.below(1_000_000_000) }
