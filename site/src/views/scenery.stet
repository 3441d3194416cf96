// The market behind a deal, and what's on each seller's counter.
import ../rules/cast { Person }

pub view Market() {
  <linearGradient id="sky" x2="0" y2="1">
    <stop offset="0" stop-color="#8fc4cc"/>
    <stop offset="1" stop-color="#fbe3b0"/>
  </linearGradient>
  <rect width="464" height="170" fill="url(#sky)"/>
  <path
    d="M0 170V96H22V70L29 52L36 70V104H70V92Q96 50 122 92V110H160V84H176V76H196V118H232V100Q250 70 268 100V112H300V170Z"
    fill="#d9ae86"
    opacity="0.7"
  />
  <path
    d="M0 170V126H50V116H110V132H150V120H214V136H262V124H340V170Z"
    fill="#c48f68"
    opacity="0.7"
  />
  <path d="M0 8Q150 34 310 6" fill="none" stroke="#6b5337"/>
  for i, top in [12, 16, 19, 20, 20, 19, 16, 12] key i {
    <path d="M{20 + i * 35} {top - 1}h15l-7 15Z" fill={bunting[i % 4]}/>
  }
}

const bunting: [Literal; 4] = ["#d9822b", "#3f7fa6", "#b5476b", "#3f8560"]

// The stall takes its color from the `--tint` of the element round it.
pub view Stall() {
  <rect class="stall-back" x="322" y="10" width="142" height="160"/>
  <rect x="317" y="10" width="7" height="160" fill="#6e4526"/>
  for i in 0..8 {
    <path
      class={if i % 2 == 0 { "stripe" } else { "plain-stripe" }}
      d="M{304 + i * 20} 0h20v20a10 9 0 0 1-20 0Z"
    />
  }
}

// Three of this seller's goods, standing on the counter between the two hagglers.
pub view Goods(seller: Person) {
  for i in 0..3 {
    <g transform="translate({186 + i * 46} 170)">
      match seller {
        :mira => <SpiceBowl color={spices[i]}/>
        :otto => <Pot color={glazes[i]} is_tall={i == 1}/>
        :suki => <Lantern color={papers[i]}/>
        else => <Rug color={dyes[i]}/>
      }
    </g>
  }
}

const spices: [Literal; 3] = ["#c8371f", "#eeb422", "#6d7a2c"]
const glazes: [Literal; 3] = ["#b5603a", "#3f7fa6", "#e9dcc0"]
const papers: [Literal; 3] = ["#d9483b", "#f2a93b", "#c85b8a"]
const dyes: [Literal; 3] = ["#9c2f2f", "#274a73", "#3f8560"]

view SpiceBowl(color: Literal) {
  <path d="M-17-13Q-7-22 0-35Q7-22 17-13Z" fill={color}/>
  <path d="M-20-14H20Q18 0 8 0H-8Q-18 0-20-14Z" fill="#7a4c28"/>
}

view Pot(color: Literal, is_tall: Bool) {
  <g transform={if is_tall { "scale(0.9 1.2)" } else { "scale(1.1 0.9)" }}>
    <path d="M-9-34H9L6-27C22-22 18-6 9 0H-9C-18-6-22-22-6-27Z" fill={color} stroke="#00000030"/>
    <path d="M-15-16l5-4l5 4l5-4l5 4l5-4l5 4" fill="none" stroke="#4a2c10" stroke-width="1.6"/>
  </g>
}

view Lantern(color: Literal) {
  <circle cy="-19" r="22" fill="#fff2b055"/>
  <rect x="-7" y="-38" width="14" height="38" rx="2" fill="#3a2618"/>
  <ellipse cy="-19" rx="17" ry="15" fill={color}/>
  <ellipse cy="-19" rx="8" ry="15" fill="#fff2b066" stroke="#00000030"/>
}

view Rug(color: Literal) {
  <rect x="-19" y="-36" width="38" height="36" rx="3" fill={color}/>
  <rect x="-15" y="-32" width="30" height="28" fill="none" stroke="#f1d9a0" stroke-dasharray="3 2"/>
  <path d="M0-28L10-18L0-8L-10-18Z" fill="#f1d9a0"/>
  <path d="M0-22L4-18L0-14L-4-18Z" fill={color}/>
}
