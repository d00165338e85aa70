.next {
  width: 2.9rem;
  height: 2.75rem;
  margin-inline-start: 0.35rem;
  padding: 0;
  font-size: 0.75rem;
  line-height: 1.15;
  white-space: normal;
  touch-action: manipulation;
}
