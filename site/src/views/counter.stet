// The front of the counter is a ruler of prices, along which the two sides hop toward each other.
import ../rules/habit { Price }
import ../rules/haggle { side_at }

const left = 26.0
const right = 438.0
const axis = 30.0

// The lowest and highest prices that the ruler shows.
data Scale { low: Int, high: Int } where low < high

fn scale_for(prices: [Price?]) -> Scale {
  known = prices.filter_map(price => price)
  (low, high) = (known.min() else 1, known.max() else 1)
  if high - low < 6 { Scale { low: low - 3, high: high + 3 } } else { Scale { low, high } }
}

fn Scale.x(self, price: Int) -> F64 {
  left + (right - left) * F64(price - @low) / F64(@high - @low)
}

// While the deal is playing out, the offers after `reached` aren't drawn.
pub view Counter(prices: [Price?], reached: Size?) {
  scale = scale_for(prices)

  <svg class="counter" viewBox="0 0 464 58" aria-hidden="true">
    <rect width="464" height="58" fill="#5d3a20"/>
    <rect width="464" height="4" fill="#8d5d34"/>
    <path class="ticks" d="M{left} {axis}H{right}"/>
    for price in scale.low..=scale.high {
      reach = if price % 5 == 0 { 4.0 } else { 2.0 }
      <path class="ticks" d="M{scale.x(price)} {axis - reach}v{2.0 * reach}"/>
    }
    for at, price in prices if at <= (reached else at) key at {
      offer = price else continue
      earlier = if at >= 2 { prices[at - 2] } else { none }
      <Hop at={at} offer={offer} earlier={earlier} scale={scale}/>
    }
  </svg>
}

// The seller's offers are above the ruler and the buyer's are below, as they are in the ledger.
view Hop(at: Size, offer: Price, earlier: Price?, scale: Scale) {
  x = scale.x(offer)
  outward = if side_at(at) == :seller { -1.0 } else { 1.0 }
  y = axis + 3.0 * outward

  <g class="hop {side_at(at).name}">
    if earlier is some(from) {
      start = scale.x(from)
      lift = min((x - start).abs() / 2.0, 16.0) * outward
      <path pathLength="1" d="M{start} {y}Q{(start + x) / 2.0} {y + lift} {x} {y}"/>
    }
    <circle cx={x} cy={y} r="3.5"/>
    <text x={x} y={axis + 4.0 + 15.0 * outward}>"{offer}"</text>
  </g>
}
