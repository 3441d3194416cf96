.counter { display: block; width: 100%; }
.ticks { stroke: #c9a377; stroke-width: 1; }

.hop { fill: currentColor; }
.hop.seller { color: #ffc3a1; }
.hop.buyer { color: #a9ead6; }

.hop path {
  fill: none;
  stroke: currentColor;
  stroke-width: 1.6;
  stroke-dasharray: 1;
  animation: draw 0.5s ease-out;
}

.hop text {
  font-size: 12px;
  font-weight: 700;
  text-anchor: middle;
}

@keyframes draw {
  from { stroke-dashoffset: 1; }
}
