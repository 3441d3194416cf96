// What the hagglers say.
import ../rules/cast { Deal, Person, deal_count, person_in }
import ../rules/draft { Draft }
import ../rules/habit { Habit, Price, Side }
import ../rules/haggle { Story, concession_at, side_at }

// The price is apart from the words round it, so that it can stand out, or be missing.
pub data Line { side: Side, before: Text, price: Price?, after: Text = "." }

// These are in the order of the deals, so each row is one buyer's shopping.
const wares: [Str; deal_count] = [
  "Saffron", "A stew pot", "A kitchen lamp", "A hearth rug",
  "Black pepper", "A rum jug", "A storm lantern", "A sea-blue mat",
  "Vanilla", "A painted vase", "A silk lantern", "A palace carpet",
  "Ginger", "An inkpot", "A reading lamp", "A study rug",
]

// The two opening lines, which give away nothing about anyone's habit.
pub fn opening_lines(deal: Deal, draft: Draft) -> List<Line> {
  (seller, buyer) = (person_in(deal, :seller), person_in(deal, :buyer))
  [
    Line {
      side: :seller,
      before: "{wares[deal]}? {opening_words(seller)} ",
      price: draft.prices[0],
    },
    Line { side: :buyer, before: "{opening_words(buyer)} ", price: draft.prices[1] },
  ]
}

// A line for each offer, and then one that names the price.
pub fn dialogue(deal: Deal, story: Story) -> List<Line> {
  offers = story.offers()
  var lines = opening_lines(deal, Draft.of(story))
  for at in 2..offers.size {
    side = side_at(at)
    words = counter_words(story.habit(side), at, concession_at(offers, at))
    lines.push(Line { side, before: "{words} ", price: offers[at] })
  }

  last = offers.size - 1
  if offers[last] != story.price() {
    lines[last] = crossing_line(side_at(last), offers[last], story.price())
  }

  closer = person_in(deal, side_at(offers.size))
  lines.push(Line {
    side: closer.side,
    before: "Done at ",
    price: story.price(),
    after: "! {closing_words(closer)}",
  })

  lines
}

// This takes the place of the habit's own line, which would sound like a better offer than the one
// that's paid.
fn crossing_line(side: Side, limit: Price, standing: Price) -> Line {
  Line {
    side,
    before: "I’d have gone {if side == :seller { "down" } else { "up" }} to ",
    price: limit,
    after: ", but I’ll take your {standing}.",
  }
}

table opening_words(person: Person) -> Str {
  :mira  => "For you, my dear,"
  :otto  => "I fired it myself. Only"
  :suki  => "It’s yours to light for"
  :tariq => "Feel that weave! Just"
  :ada   => "On a cook’s wages?"
  :bram  => "That’s piracy! I’ll pay"
  :cleo  => "How quaint. I might spare"
  :dov   => "By my reckoning, it’s worth"
}

table closing_words(person: Person) -> Str {
  :mira  => "Don’t tell my sister."
  :otto  => "Mind you don’t drop it."
  :suki  => "May it light your way."
  :tariq => "You rob me, my friend."
  :ada   => "Wrap it up."
  :bram  => "Heave it aboard."
  :cleo  => "Send it to the palace."
  :dov   => "Just as I predicted."
}

// Each habit has a line for a person's first, second and third counteroffers.
fn counter_words(habit: Habit, at: Size, coins: Int) -> Text {
  if at == 2 and habit == :mirror { return "I’ll start us off with three." }
  if at == 2 and habit == :outdo { return "I’ll open with one coin." }
  choices: [Text; 3] = match habit {
    :two => ["Two coins, no more.", "Another two, then.", "Two again, and it pains me."]
    :four => ["I’ll move by four.", "Four more, then.", "Four again, and be quick."]
    :half => ["Let’s split the difference.", "Halfway again?", "We’ll split what’s left."]
    :mirror => [
      "You gave {coins}, so I’ll give {coins}. That’s",
      "Coin for coin.",
      "As you do, so do I.",
    ]
    :warming => ["One coin, grudgingly.", "Oh, two then.", "I’m starting to like you."]
    :fives => ["Call it a round", "I can’t abide odd change.", "Let’s keep it tidy."]
    :third => ["I’ll come a third of the way.", "Another third.", "A little nearer still."]
    :outdo => ["Only {coins - 1}? I’ll give {coins}!", "Nobody outdoes me.", "One better, as ever."]
    :cooling => ["Five coins, and gladly!", "Hm. Four, this time.", "Three. I tire of this."]
    :tithe => ["A tenth, by my abacus.", "Another tenth.", "A tenth, as my mother taught me."]
  }

  choices[min(at / 2, 3) - 1]
}
