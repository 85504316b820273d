#town {
  display: block;
  width: 100%;
  border-radius: var(--panel-radius) var(--panel-radius) 0 0;
  user-select: none;
}
