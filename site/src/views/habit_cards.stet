// The list of habits that anyone in this ledger may have.
import icons { Icon }
import ../session { game }
import ../rules/cast { Person }
import ../rules/habit { Habit }
import ./figure { Portrait }

pub view HabitCards(game: game) {
  <ul class="cards" style.--across="{game.ledger.habits.size / 2}">
    for habit in game.ledger.habits {
      <li id="habit-{habit.name}">
        <h3><HabitIcon habit={habit}/>{habit.title}</h3>
        <p>{habit.rule}</p>
        <small>{example_of(habit)}</small>
        <div class="owners">
          for person in Person.all if game.habit_of(person) == habit {
            <Owner person={person} is_proved={game.progress.proved_habit(person) is not none}/>
          }
        </div>
      </li>
    }
  </ul>
}

view Owner(person: Person, is_proved: Bool) {
  <span
    class="owner"
    class.penciled={not is_proved}
    role="img"
    aria-label="{person.title}, {if is_proved { "proved" } else { "penciled in" }}"
  >
    <Portrait person={person}/>
  </span>
}

pub view HabitIcon(habit: Habit) { <Icon name={icon_of(habit)}/> }

table icon_of(habit: Habit) -> icons.Drawing {
  :two     => icons.dice_2
  :four    => icons.dice_4
  :half    => icons.contrast
  :mirror  => icons.flip_horizontal_2
  :warming => icons.flame
  :fives   => icons.hand
  :third   => icons.chart_pie
  :outdo   => icons.chevrons_up
  :cooling => icons.snowflake
  :tithe   => icons.percent
}

table example_of(habit: Habit) -> Str {
  :two     => "20 → 22 → 24"
  :four    => "40 → 36 → 32"
  :half    => "gap 9: gives 5"
  :mirror  => "they gave 6: gives 6"
  :warming => "20 → 21 → 23 → 26"
  :fives   => "43 → 40 → 35"
  :third   => "gap 11: gives 3"
  :outdo   => "they gave 6: gives 7"
  :cooling => "20 → 25 → 29 → 32"
  :tithe   => "from 41: gives 5"
}
