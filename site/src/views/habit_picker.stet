// Where one person's habit is penciled in, or shown once it's proved.
import icons { Icon }
import widgets/floating
import widgets/menus
import ../rules/cast { Person }
import ../rules/habit { Habit }
import ../session { game }
import ./habit_cards { HabitIcon }

pub view HabitPicker(game: game, person: Person, on.edit) {
  live chosen = game.habit_of(person)

  fn pencil_in(habit: Habit?) {
    game.write_habit(person, habit)
    on.edit()
  }

  // On a wide screen, the habits and "Not sure yet" are shared between two columns.
  menu_rows = (game.ledger.habits.size + 1).ceil_div(2)

  <div class="picker {person.side.name}" style.--menu-rows="{menu_rows}">
    <span class="who">
      <b>{person.title}</b>if person.side == :buyer { " buys" } else { " sells" }
    </span>
    if game.progress.proved_habit(person) is some(habit) {
      <span class="seal" data-tip={habit.rule} tabindex="0">
        <HabitIcon habit={habit}/>{habit.title}<small>"proved"</small>
      </span>
    } else {
      <menus.Select
        id="pick-{person.side.name}"
        aria-label="{person.title}’s habit"
        popup_class="habit-options"
        placement={floating.Placement { side: :top }}
      >
        view label() {
          if @chosen is some(habit) {
            <HabitIcon habit={habit}/>{habit.title}
          } else {
            "Choose a habit"
          }
        }
        for habit in game.ledger.habits {
          <menus.Option selected={@chosen == habit} on.click={pencil_in(habit)}>
            <HabitIcon habit={habit}/>
            <span class.crossed={game.is_crossed(person, habit)}>
              <b>{habit.title}</b>
              if game.is_crossed(person, habit) { <span class="sr-only">", crossed off"</span> }
              <small>{habit.rule}</small>
            </span>
          </menus.Option>
        }
        // The menu opens at the option that's selected, and this one would hide the first habits.
        <menus.Option selected={false} on.click={pencil_in(none)}>
          <Icon name={icons.eraser}/><span><b>"Not sure yet"</b></span>
        </menus.Option>
      </menus.Select>
    }
  </div>
}
