.coach {
  display: grid;
  align-content: start;
  margin: 0;
  padding: 0.8rem 1rem 0;
  text-align: center;
}

strong {
  font: 500 1.45rem / 1.25 var(--font-heading);
  transition: color 0.3s;
}

span {
  color: #d5e6e4;
  font-size: 0.95rem;
}

.wary strong { color: #ffd08a }
.alarmed strong { color: #ffb09a }

.delighted strong {
  color: var(--butter);
  font-style: italic;
}

@media (prefers-reduced-motion: no-preference) {
  .delighted strong { animation: quiver 0.37s ease-in-out 5 }
}

@keyframes quiver {
  25% { transform: skewX(-10deg) }
  75% { transform: skewX(10deg) }
}

/* The advice keeps one height however it wraps, so that the bowl doesn't move under the whisk. */
@media (max-width: 64rem) {
  .coach { min-height: 5.6rem }
}

@media (max-width: 36rem) {
  .coach { min-height: 5rem }
  strong { font-size: 1.05rem }
  span { font-size: 0.85rem }
}
