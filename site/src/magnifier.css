.magnifier {
  --frame: #b9c8ca;
  flex: 1;
  display: flex;
  flex-direction: column;
  gap: 0.55rem;
}

.magnifier.broken { --frame: var(--alarm) }

header {
  display: flex;
  align-items: center;
  justify-content: space-between;
}

#verdict {
  padding: 0.1rem 0.6rem;
  border-radius: 1rem;
  color: #a6e8c0;
  background: #ffffff12;
  font-size: 0.8rem;
}

.broken #verdict {
  color: #38100a;
  background: var(--alarm);
}

.eyepiece {
  flex: 1;
  display: grid;
  place-items: center;
  min-height: 9.5rem;
  container-type: size;
}

#lens {
  width: calc(100cqmin - 12px);
  height: auto;
  border-radius: 50%;
  box-shadow: 0 0 0 2px var(--panel), 0 0 0 6px var(--frame);
}

.caption {
  margin: 0;
  color: var(--faint);
  font-size: 0.75rem;
  text-align: center;
}

.legend {
  display: flex;
  flex-wrap: wrap;
  justify-content: center;
  gap: 0 0.75rem;
  margin: -0.3rem 0 0;
  padding: 0;
  font-size: 0.75rem;
}

.legend li {
  display: flex;
  align-items: center;
  gap: 0.3rem;
  margin: 0;
}

.legend i {
  width: 13px;
  height: 13px;
  border-radius: 50%;
}

#curds i {
  width: 7px;
  height: 7px;
  margin: 3px;
  color: #f1e3bd;
  background: currentColor;
  box-shadow: 0 -4px, 4px -1px, 2px 3px, -3px 3px, -4px -1px;
}

.tally {
  display: grid;
  grid-template-columns: repeat(5, 1fr);
  margin: 0;
  padding: 0;
}

.tally li {
  display: grid;
  grid-template-rows: 1.6rem;
  place-items: center;
  margin: 0;
  font-size: 0.75rem;
  line-height: 1.25;
}

.tally b { font-size: 1rem }

small {
  color: var(--faint);
  font-size: 0.75rem;
}

.tally i {
  width: var(--size);
  height: var(--size);
  border: 1.5px solid #f59a1e;
  border-radius: 50%;
  background: #ffeca0;
}

#bare i, .broken .tally i {
  border-color: transparent;
  background: #96440e;
}

#pool i {
  width: 32px;
  height: 20px;
  border-color: #a87400;
  border-radius: 60% 40% 55% 45% / 50% 60% 40% 50%;
  background: #dfa812;
}

#large { --size: 22px }
#medium { --size: 15px }
#small { --size: 10px }
#fine { --size: 7px }

.gauge {
  display: grid;
  grid-template-columns: 1fr auto;
  align-items: baseline;
  gap: 0.15rem;
}

.gauge .bar { grid-column: 1 / -1 }

.gauge i {
  position: absolute;
  inset-block: -3px;
  width: 2px;
  background: var(--cream);
  box-shadow: 0 0 0 1px var(--panel);
}

.wrong small {
  color: var(--alarm);
  font-weight: 700;
}

#lost, #flavor {
  margin: 0.25rem 0 0;
  color: var(--faint);
  font-size: 0.75rem;
  line-height: 1;
  text-align: right;
}

#yolk { --tint: #f59a1e }
#water { --tint: #8fd4f0 }
#heat { --tint: #e8735a }

@media (max-width: 56rem) {
  .eyepiece { min-height: 18rem }
}

@media (min-width: 78rem) and (max-height: 46rem) {
  .magnifier {
    display: grid;
    grid-template: auto repeat(3, 1fr) auto auto auto / 1fr 13.5rem;
    column-gap: 1rem;
  }

  header, .caption, .legend, .tally { grid-column: 1 / -1 }
  .eyepiece { grid-area: 2 / 1 / 5 }
  .caption { grid-row: 5 }
  .legend { grid-row: 6 }
  .tally { grid-row: 7 }
  .gauge, .all-yolk, .all-water { align-self: center }
}
