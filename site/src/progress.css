section {
  display: grid;
  gap: 0.5rem;
}

header {
  display: flex;
  align-items: baseline;
  justify-content: space-between;
}

small, dt {
  color: var(--faint);
  font-size: 0.75rem;
}

b { color: var(--alarm) }

dl {
  display: flex;
  justify-content: space-between;
  margin: 0;
  text-align: right;
}

dd {
  margin: 0;
  font-weight: 700;
}
