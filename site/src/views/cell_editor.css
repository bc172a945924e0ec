input {
  position: absolute;
  inset: 0;
  width: 100%;
  min-width: 0;
  height: 100%;
  min-height: 0;
  padding: 0 6px;
  border: 2px solid var(--ring);
  border-radius: 0;
  outline: none;
  background: var(--card);
  box-shadow: none;
  font: inherit;
  text-align: right;
}

input[aria-invalid="true"] { border-color: var(--destructive); }
