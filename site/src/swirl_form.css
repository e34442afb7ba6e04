.swirl-form { display: grid; gap: 0.6rem; max-width: none }

.nuggets { display: flex; gap: 0.5rem; margin: 0; padding: 0; list-style: none }

.nuggets li {
  flex: 1;
  display: grid;
  justify-items: center;
  margin: 0;
  padding: 0.35rem 0.2rem 0.2rem;
  border-radius: 1rem 0.7rem 1.1rem 0.6rem;
  background: var(--gold-sheen);
  box-shadow: 0 2px 0 #9a640a;
  color: #4a2a00;
  line-height: 1.25;
}

.nuggets b { font: 700 1.3rem var(--font-words) }
.nuggets small { color: inherit }
.nuggets .shared { border-radius: 3px; background: #4a2a00; color: #ffe98a }
.nuggets .doomed { background: #c5381b; box-shadow: 0 2px 0 #6d1a08; color: white }

.nuggets .lost {
  background: none;
  box-shadow: inset 0 0 0 1px var(--paper-edge);
  color: var(--faded-ink);
}

.nuggets .lost b { text-decoration: line-through }

.entry { display: flex; gap: 0.5rem; margin-bottom: 1.45rem }

.entry input {
  flex: 1;
  min-width: 0;
  height: 3rem;
  background: #fffdf6;
  font: 700 1.35rem var(--font-words);
}

.entry input::placeholder { font-weight: 400 }
.entry button { height: 3rem; padding-inline: 1.3rem; font-size: 1.1rem }

#forecast {
  min-height: 2.25rem;
  margin: 0;
  color: var(--faded-ink);
  font-size: 0.9rem;
  line-height: 1.125rem;
}

#forecast strong { color: var(--water); font-size: 1rem }
#forecast.warning, #forecast.warning strong { color: var(--rust) }
