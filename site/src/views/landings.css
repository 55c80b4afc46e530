.landing {
  position: absolute; translate: 0 -50%; display: grid; place-items: center; justify-content: center;
  height: 41px; min-height: 0; padding: 0; border-radius: 7px; background: none;
}
.landing.tall { height: 77px; }
.swap.aimed { outline: 3px solid var(--gold); background: #f3c75e44; }

.landing span {
  width: 20px; height: 20px; border: 1px solid var(--gold); border-radius: 50%;
  background: var(--felt); color: var(--gold); font: 700 15px/18px var(--font-sans); text-align: center;
  transition: scale 0.1s;
}
.aimed span { scale: 1.4; background: var(--gold); color: var(--ink); }
