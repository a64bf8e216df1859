/* It lies over the bare counter behind the bowl, so nothing has to make room for it. The top 15% of
   the picture is clear of the fullest sauce, and it shrinks to stay within that. */
#take-back {
  position: absolute;
  top: 0;
  right: 2cqw;
  height: min(2.5rem, 10.3cqw, 15cqh);
  min-height: 0;
  padding-block: 0;
  border: 1px solid var(--butter);
  color: var(--butter);
  background: var(--panel);
  font-size: min(0.95rem, 3.8cqw, 6cqh);
  white-space: nowrap;

  &:hover { background: #1c4b54 }
}
