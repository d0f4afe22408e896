.unit-name {
  display: inline-block;
  width: auto;
  margin-block: 1px;
  padding: 0 0.25rem;
  background: var(--tint);
  color: var(--ink);
  font-size: 0.88rem;
  font-weight: bold;
  white-space: nowrap;
}
