// The two hagglers at the stall, with the last two things that they said.
import ../rules/cast { Deal, person_in }
import ../rules/habit { Side }
import ../words/speech { Line }
import ./figure { Figure, Mood }
import ./scenery { Goods, Market, Stall }

pub type Phase = waiting | haggling | agreed

pub view Scene(deal: Deal, lines: [Line], phase: Phase) {
  (buyer, seller) = (person_in(deal, :buyer), person_in(deal, :seller))

  <div class="scene tint-{seller.name} {phase.name}">
    <svg
      viewBox="0 0 464 170"
      role="img"
      aria-label="{buyer.title} faces {seller.title} across the counter"
    >
      <Market/>
      <Stall/>
      <g class="haggler">
        <g transform="translate(-4 32) scale(1.4)">
          <Figure person={buyer} mood={mood_of(:buyer, lines, phase)}/>
        </g>
      </g>
      <g class="haggler">
        <g transform="translate(326 32) scale(1.4)">
          <Figure person={seller} mood={mood_of(:seller, lines, phase)}/>
        </g>
      </g>
      <Goods seller={seller}/>
      if phase == :agreed { <Coins/> }
    </svg>
    <div class="bubbles" id="bubbles" aria-live="polite">
      for i, line in lines if i >= lines.size - 2 key i { <Bubble line={line}/> }
    </div>
  </div>
}

fn mood_of(side: Side, lines: [Line], phase: Phase) -> Mood {
  match phase {
    :agreed => :glad
    :haggling if lines.last()?.side == side => :talking
    else => :calm
  }
}

view Bubble(line: Line) {
  <p class="bubble {line.side.name}">
    {line.before}
    if line.price is some(price) { <b>"{price}"</b> } else { <b class="lost">"?"</b> }
    {line.after}
  </p>
}

// The payment, which is tossed from the buyer to the seller.
view Coins() {
  for i in 0..6 {
    <circle class="coin" style.animation-delay="{i * 90}ms" cx="110" cy="160" r="7"/>
  }
}
