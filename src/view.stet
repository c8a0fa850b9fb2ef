// What the screen shows, and what each key does.
import extra/term_ui as ui
import extra/tui { Run, Style }
import ./app { App }
import ./chart
import ./market { Sale }
import ./outlook
import ./part { Choice }
import ./picture
import ./season { Season }
import ./words

const wanted_columns = 80
const wanted_rows = 24

const card_width = 39
const card_height = 9
const scroll_step = 4

// A dialog has a border and a space on each side.
const dialog_frame_columns = 4

const key_style = Style { color: :cyan, bold: true }
const walk_style = Style { color: :yellow }

table key_for(choice: Choice) -> Char {
  :keep  => 'k'
  :thin  => 't'
  :pinch => 'p'
}

// This runs again after every key, so it changes the state only inside a handler.
pub fn show(edit state: App) {
  ui.with_size((columns, rows) => {
    whole_screen(edit state, is_cramped: columns < wanted_columns or rows < wanted_rows)
  })
}

fn whole_screen(edit state: App, is_cramped: Bool) {
  heading(state.game, title_or_notice("Pinch It or Keep It", is_cramped))
  if not state.game.is_over() {
    walking_keys(edit state)
    week_keys(edit state)
  }

  ui.with_size((_, rows) => greenhouse(edit state, rows))
  ui.label(words.news(state.game))
  ui.label(words.accounts(state.game.plant.ledger), style: Style { dim: true })
  if ui.is_pressed(:char('?'), help: "help") { state.open_help() }
  quit_key(edit state)
  ui.key_help()
  if state.shows_help {
    help_dialog(edit state, title_or_notice("How to play", is_cramped))
  }

  // The rest is still drawn beneath this, or the help would forget how far it was scrolled.
  if state.asks_to_quit {
    quit_dialog(edit state, title_or_notice("Before you go", is_cramped))
  }
}

// A small terminal has no row to spare, so the notice takes the place of a title.
fn title_or_notice(title: Str, is_cramped: Bool) -> Text {
  if is_cramped { "Game wants {wanted_columns} by {wanted_rows}" } else { title }
}

// A second line of key help would crowd out the outlook, so some keys are listed only on a walk,
// and others only off it.
fn hint(state: App, usually: Str = "", walking: Str = "") -> Text {
  if state.walked_to is none { usually } else { walking }
}

fn walking_keys(edit state: App) {
  if ui.is_pressed(:left, help: hint(state, walking: "back")) { state.walk(:previous) }
  if ui.is_pressed(:right, help: hint(state, "walk", walking: "next")) { state.walk(:next) }
  if ui.is_pressed(:char('c'), help: hint(state, walking: "cluster")) { state.walk(:next_cluster) }
}

// Enter works only while a part is waiting, and Space only once none is.
fn week_keys(edit state: App) {
  is_pressed = if state.is_waiting() {
    ui.is_pressed(:enter, help: hint(state, "keep the rest"))
  } else {
    ui.is_pressed(:char(' '))
  }

  if is_pressed { state.move_on() }
}

fn greenhouse(edit state: App, rows: Size) {
  ui.row(height: :fill, () => {
    vine_window(edit state, rows)
    ui.column(width: :fixed(card_width), () => {
      current_card(edit state)

      // On a short terminal, the decision matters more than the outlook.
      has_room = rows >= card_height + chart.height
      if has_room and not state.game.is_over() {
        chart.show(outlook.forecasts(state.game), outlook.left_to_sell(state.game), state.arrow())
      }
    })
  })
}

fn vine_window(edit state: App, rows: Size) {
  (plant, arrow) = (state.game.plant, state.arrow())
  bottom = picture.bottom_row(plant, arrow, rows, state.scrolled_to)
  ui.canvas((edit frame) => picture.draw(edit frame, plant, arrow, bottom))
  if ui.is_pressed(:up, help: hint(state, "look")) { state.look_at(bottom + scroll_step) }
  if ui.is_pressed(:down, help: hint(state, "look")) { state.look_at(bottom - scroll_step) }
}

// The help is as wide as the game wants, which keeps it short enough to leave the heading in view.
fn help_dialog(edit state: App, title: Str) {
  ui.dialog("help", title, width: :fixed(wanted_columns), gap: 1, () => {
    for paragraph in words.how_to_play { ui.text(paragraph) }
    if ui.is_pressed(:escape, help: "back") or ui.is_pressed(:char('?')) { state.close_help() }

    quit_key(edit state)
    ui.key_help()
  })
}

fn quit_key(edit state: App) {
  if ui.is_pressed(:char('q'), help: "quit") {
    if state.game.is_over() { ui.quit() } else { state.ask_to_quit() }
  }
}

fn quit_dialog(edit state: App, title: Str) {
  question = "Quit? This season would be lost."
  ui.dialog("quit", title, width: :fixed(question.size + dialog_frame_columns), () => {
    ui.text(question)
    if ui.is_pressed(:char('y'), help: "quit") { ui.quit() }
    if ui.is_pressed(:char('n'), help: "back") or ui.is_pressed(:escape) { state.cancel_quit() }

    ui.key_help()
  })
}

fn heading(game: Season, title: Str) {
  ui.row(gap: 2, padding: (1, 0), style: Style { reverse: true }, () => {
    ui.label(title, style: Style { bold: true }, width: :fixed(title.size))
    if game.is_over() { ui.spacer() } else { ui.label(words.calendar(game), width: :fill) }

    ui.label("{game.takings.sold} sold")
    ui.label(words.dollars(game.takings.cents), style: Style { bold: true })
  })
}

fn current_card(edit state: App) {
  if state.game.is_over() {
    result_card(edit state)
  } else if state.walked_to is some(at) {
    walking_card(edit state, at)
  } else if state.game.plant.question() is some(at) {
    question_card(edit state, at)
  } else {
    ready_card(edit state)
  }
}

fn card_panel(title: Str, rows: Size, border_style: Style = Style {}, children: fn()) {
  ui.panel(title, height: :fixed(rows), padding: (1, 0), border_style: border_style, children)
}

fn key_line(key: Str, action: Str) {
  ui.styled_text([Run { text: key, style: key_style }, Run { text: " {action}" }], wraps: false)
}

fn question_card(edit state: App, at: Size) {
  proved require at < state.game.plant.parts.size
  proved require state.game.plant.parts[at].organ is not :removed

  card = words.question(state.game, at)
  card_panel(card.title, card_height, () => {
    ui.text(card.facts)
    offer_choices(edit state, at, card)
  })
}

fn walking_card(edit state: App, at: Size) {
  card = words.visit(state.game, at)
  card_panel(card.title, card_height, border_style: walk_style, () => {
    ui.label(words.status(state.game.plant.parts[at]), style: walk_style)
    ui.text(card.facts)
    offer_choices(edit state, at, card)
  })

  if ui.is_pressed(:escape, help: "stop walking") { state.end_walk() }
}

fn offer_choices(edit state: App, at: Size, card: words.Card) {
  ui.spacer()
  offer(edit state, at, :keep, card.keep)
  if card.cuts.thin is some(detail) { offer(edit state, at, :thin, detail) }
  offer(edit state, at, :pinch, card.cuts.pinch)
}

fn offer(edit state: App, at: Size, choice: Choice, detail: Str) {
  ui.row(() => {
    key_line("{key_for(choice)}", "{choice.name} {detail}")
    if choice is not :keep {
      ui.spacer()
      ui.label(" {words.figure(outlook.change_in_sold(state.game, at, choice))}")
    }
  })

  if ui.is_pressed(:char(key_for(choice))) { state.choose(choice) }
}

fn ready_card(edit state: App) {
  card_panel("Nothing more to decide", card_height, () => {
    ui.text(words.next_harvest(state.game))
    ui.spacer()
    key_line("space", "let the week pass")
  })
}

fn result_card(edit state: App) {
  takings = state.game.takings
  card_panel("The season is over", card_height + chart.height, () => {
    ui.label(words.verdict(takings.cents - state.next_door.cents), style: key_style)
    crop("You earned", takings)
    ui.text("●".repeat(takings.sold), style: Style { color: :red })
    crop("Your neighbor earned", state.next_door)
    crop("An untended vine earned", state.untended)
    ui.spacer()
    ui.label("The seed was {state.game.seed}.", style: Style { dim: true })
    key_line("r", "replay this season")
    key_line("n", "plant a new vine")
  })

  if ui.is_pressed(:char('n'), help: "new") { state.plant_new_vine() }
  if ui.is_pressed(:char('r'), help: "replay") { state.replay() }
}

fn crop(who_earned: Str, takings: Sale) {
  ui.label("")
  ui.label("{who_earned} {words.dollars(takings.cents)}", style: Style { bold: true })
  ui.label("{takings.sold} sold, {takings.too_small} too small")
}
