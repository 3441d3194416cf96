// What the player writes, crosses off and rubs out. None of it is judged here.
part of notes

pub fn Notes.write_price(edit self, deal: Deal, at: Size, price: Price?) {
  claim identical(self, Notes { ..old self, prices: @prices })
  claim every place: (Deal, Size) {
    @prices.get(place) == if place == (deal, at) { price } else { old @prices.get(place) }
  }

  if price is some(coins) { @prices[(deal, at)] = coins } else { @prices.swap_remove((deal, at)) }
}

pub fn Notes.write_habit(edit self, person: Person, habit: Habit?) {
  claim identical(self, Notes { ..old self, habits: @habits, crosses: @crosses })
  claim every other: Person {
    @habits.get(other) == if other == person { habit } else { old @habits.get(other) }
  }

  // Penciling in a crossed habit restores it, and no other.
  claim every cross: (Person, Habit) {
    @crosses.has(cross)
      == (old @crosses.has(cross) and not (cross.0 == person and cross.1 == habit))
  }

  if habit is some(chosen) {
    @habits[person] = chosen
    @restore(person, chosen)
  } else {
    @habits.swap_remove(person)
  }
}

pub fn Notes.cross_off(edit self, person: Person, habit: Habit) {
  claim identical(self, Notes { ..old self, habits: @habits, crosses: @crosses })
  claim every cross: (Person, Habit) {
    @crosses.has(cross) == (old @crosses.has(cross) or cross == (person, habit))
  }

  // Crossing off the penciled habit clears that pencil, and no other.
  claim every other: Person {
    penciled = old @habits.get(other)
    @habits.get(other) == if other == person and penciled == habit { none } else { penciled }
  }

  @crosses.add((person, habit))
  if @habits.get(person) == habit { @habits.swap_remove(person) }
}

pub fn Notes.restore(edit self, person: Person, habit: Habit) {
  claim identical(self, Notes { ..old self, crosses: @crosses })
  claim every cross: (Person, Habit) {
    @crosses.has(cross) == (old @crosses.has(cross) and cross != (person, habit))
  }

  @crosses.swap_remove((person, habit))
}

pub fn Notes.rub_out(edit self, deal: Deal) {
  claim identical(self, Notes { ..old self, prices: @prices })
  claim every place: (Deal, Size) {
    @prices.get(place) == if place.0 == deal { none } else { old @prices.get(place) }
  }

  @prices.retain(((other, _), _) => other != deal)
}
