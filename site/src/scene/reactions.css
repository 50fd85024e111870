/* Each of these ends unseen, which is how it stays for people who ask for less motion. */
.toss { fill: var(--crust); stroke: #7a4511; stroke-width: 2; opacity: 0; animation: toss 0.2s ease-out; }
.drop { fill: #7fce58; opacity: 0; animation: splash 0.55s ease-out; }
.drop.crumb { fill: var(--crust); }
.departure { --way: 1; opacity: 0; animation: depart 1.3s ease-in; }
.departure.leftward { --way: -1; }

.tip {
  fill: #ffe066;
  stroke: var(--ink);
  stroke-width: 7;
  stroke-linejoin: round;
  paint-order: stroke;
  font-size: 30px;
  font-weight: 800;
  text-anchor: middle;
  animation: rise 1.4s ease-out forwards;
}

.bubble { fill: var(--cream); animation: pop 0.18s ease-out; }
.bubble.tone-good { fill: #c9f5b8; }
.bubble.tone-bad { fill: #ffb3a6; }
.bubble text { fill: var(--ink); font-size: 21px; font-weight: 700; text-anchor: middle; }

@keyframes toss { from { opacity: 1; } to { opacity: 1; translate: 0 0; } }
@keyframes splash { from { opacity: 1; } 70% { opacity: 1; } to { translate: 100px 0; scale: 0.4; } }
@keyframes depart { from, 50% { opacity: 1; translate: 0 0; } to { translate: calc(var(--way) * 110px) 0; } }
@keyframes rise { from { translate: 0 24px; } 80% { opacity: 1; } to { opacity: 0; } }
@keyframes pop { from { scale: 0.4; } }
