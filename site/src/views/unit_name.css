.unit-name {
  display: inline-block;
  width: auto;
  margin-block: 1px;
  padding: 0 0.25rem;
  background: var(--tint);
  color: var(--ink);
  font-size: 0.88rem;
  font-weight: bold;
  white-space: nowrap;
  cursor: grab;
  user-select: none;
}

#dragged {
  position: fixed;
  z-index: 10;
  padding: 0.4rem 0.6rem;
  border: 1px solid var(--ink);
  box-shadow: 3px 5px 10px #43290f66;
  font-size: 1.05rem;
  text-align: center;
  transform: translate(-50%, -105%) rotate(-3deg);
  pointer-events: none;
}

#dragged small { display: block; color: inherit; font-weight: normal; }
