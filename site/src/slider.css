input {
  appearance: none;
  width: 100%;
  height: 1.75rem;
  margin: 0;
  background: linear-gradient(var(--soft), var(--soft)) center / 100% 1px no-repeat;
  cursor: pointer;
}

input::-webkit-slider-thumb {
  appearance: none;
  width: 15px;
  height: 15px;
  border: 1.5px solid var(--blue);
  border-radius: 50%;
  background: var(--paper);
}

input::-moz-range-thumb {
  width: 12px;
  height: 12px;
  border: 1.5px solid var(--blue);
  border-radius: 50%;
  background: var(--paper);
}
