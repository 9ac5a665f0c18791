.corner {
  position: relative;
  container-type: inline-size;
  overflow: hidden;
  aspect-ratio: 1;
  border-radius: 1rem;
  background: #3d5c5c;
  --porch: #ffe3a1;
}

svg { display: block; width: 100%; }

.paving path { fill: none; }
.sidewalk { fill: #8794a0; stroke: #8794a0; }
.sidewalk path { stroke-width: 76; }
.asphalt { fill: #39444f; stroke: #39444f; }
.asphalt path { stroke-width: 56; }
.markings { fill: none; stroke: rgb(255 255 255 / 0.35); stroke-width: 2; stroke-dasharray: 9 11; stroke-dashoffset: 9; }
.island { fill: #7d9478; stroke: #cfcab4; stroke-width: 5; }
.garden-path { stroke: #8794a0; stroke-width: 9; }
.loaded { stroke: #fff; stroke-width: 1.5; }
.top-gold { fill: var(--gold); }
.top-blue { fill: var(--blue); }
.driver { transform: translateY(108px); }
.behind { opacity: 0; }

.news { position: absolute; top: 0.6rem; left: 0.6rem; max-width: 38%; margin: 0; }

.find > span {
  display: block;
  padding: 0.35rem 0.7rem;
  border-radius: 0.6rem;
  background: #ffe9b0;
  color: var(--ink);
  font: italic 600 1.05rem/1.15 var(--font-heading);
  box-shadow: 0 2px 8px rgb(15 25 35 / 0.3);
}

.sign {
  position: absolute;
  top: 47.5%;
  left: 50%;
  display: grid;
  place-items: center;
  width: 3rem;
  height: 3rem;
  border: 3px solid #fff;
  border-radius: 2rem;
  background: var(--red);
  color: #fff;
  font: 700 1.35rem var(--font-sans);
  box-shadow: 0 3px 10px rgb(15 25 35 / 0.45);
  transform: translate(-50%, -50%) rotate(var(--bearing)) translateY(var(--reach, 35cqw))
    rotate(calc(-1 * var(--bearing)));
  transition: background 0.15s;
}

.sign:hover { background: #8f2a1e; }

.sign.next { box-shadow: 0 0 0 5px var(--gold), 0 0 0 7px var(--ink); }

.sign.back {
  --reach: 44.5cqw;
  width: auto;
  height: 2.25rem;
  padding: 0 0.9rem;
  border-width: 2px;
  background: var(--night);
  font-size: 0.9rem;
}

.sign.back:hover { background: #3d5266; }

/* The cart stays still while the world slides and swings beneath it. */
@media (prefers-reduced-motion: no-preference) {
  .driving .behind { animation: leave 0.75s linear; }
  .driving .ahead { animation: arrive 1.1s ease-out; }
  .driving .driver { animation: steer 1.1s ease-in-out; }
  .find > span { animation: stand 0.3s 0.7s ease-out backwards; }
  .standing { animation: stand 0.3s ease-out; }
  .wisp { animation: drift 11s ease-in-out infinite alternate; }
  .wisp.slow { animation-duration: 17s; animation-direction: alternate-reverse; }
}

@keyframes leave {
  0% { opacity: 1; transform: translate(0, 0) rotate(0deg); }
  25% { transform: translate(40px, 70px) rotate(calc(var(--swing) * 0.25)); }
  55% { opacity: 1; transform: translate(20px, 170px) rotate(var(--swing)); }
  100% { opacity: 0; transform: translate(0, 380px) rotate(var(--swing)); }
}

@keyframes arrive {
  0%, 42% { opacity: 0; transform: translate(-50px, -260px) rotate(-14deg); }
  75% { opacity: 1; }
}

@keyframes steer {
  20% { transform: translateY(108px) rotate(-14deg); }
  60% { transform: translateY(108px) rotate(7deg); }
}

@keyframes stand { from { opacity: 0; transform: translateY(-14px); } }
@keyframes drift { from { transform: translateX(-70px); } to { transform: translateX(70px); } }

@container (max-width: 19rem) {
  .sign { width: 2.75rem; height: 2.75rem; }
  .sign.back { --reach: 43.5cqw; height: 2rem; }
  .find > span { padding: 0.25rem 0.45rem; font-size: 0.85rem; }
}
