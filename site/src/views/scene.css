.scene {
  position: relative;
  container-type: inline-size;
  overflow: hidden;
  border-radius: 10px 10px 0 0;
}

.scene > svg { display: block; width: 100%; }

.bubbles {
  position: absolute;
  inset: 5% 25% 23%;
  display: flex;
  flex-direction: column;
  justify-content: center;
  gap: 1.4cqw;
}

.bubble {
  position: relative;
  max-width: 94%;
  margin: 0;
  padding: 0.9cqw 2.2cqw;
  border-radius: 2.6cqw;
  background: #fffdf6;
  font-size: 3.3cqw;
  line-height: 1.18;
  filter: drop-shadow(0 1px 1px #33231a70);
}

.bubble b { font-size: 1.2em; line-height: 1; }
.bubble .lost { padding: 0 0.55em; background: #8a67394d; clip-path: var(--hole); }

.bubble::after {
  content: "";
  position: absolute;
  top: calc(50% - 1.4cqw);
  width: 3.2cqw;
  height: 3cqw;
  background: inherit;
}

.bubble.buyer { align-self: start; color: var(--buyer-ink); transform-origin: left; }
.bubble.seller { align-self: end; color: var(--seller-ink); transform-origin: right; }
.bubble.buyer::after { right: calc(100% - 1px); clip-path: polygon(100% 0, 0 100%, 100% 80%); }
.bubble.seller::after { left: calc(100% - 1px); clip-path: polygon(0 0, 100% 100%, 0 80%); }
.haggling .bubble:last-child { animation: pop 0.3s ease-out; }
.haggling .bubble:not(:last-child) { opacity: 0.75; }
.agreed .haggler { animation: nod 0.3s ease-in-out 4 alternate; }

.coin {
  fill: var(--gold);
  stroke: #a3701a;
  stroke-width: 2;
  opacity: 0;
  animation: toss 0.8s linear;
}

@keyframes pop {
  from { scale: 0.4; opacity: 0; }
  70% { scale: 1.05; }
}

@keyframes nod {
  to { translate: 0 4px; }
}

@keyframes toss {
  from { translate: 0 0; opacity: 1; }
  25% { translate: 60px -27px; }
  50% { translate: 120px -36px; }
  75% { translate: 180px -27px; }
  to { translate: 240px 0; opacity: 1; }
}
