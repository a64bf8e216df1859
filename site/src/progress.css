section {
  display: grid;
  gap: 0.5rem;
}

header {
  display: flex;
  align-items: baseline;
  justify-content: space-between;
}

small, dt {
  color: var(--faint);
  font-size: 0.75rem;
}

b { color: var(--alarm) }

dl {
  display: flex;
  justify-content: space-between;
  margin: 0;
  text-align: right;
}

dd {
  margin: 0;
  font-weight: 700;
}

/* These keep their places as their words change. */
.tasted {
  flex: 1;
  text-align: left;
}

#finish dd {
  font-size: 0.8rem;
  font-weight: 500;
  white-space: nowrap;
}

.right dd { color: #a6e8c0 }
