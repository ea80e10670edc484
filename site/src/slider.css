input {
  appearance: none;
  width: 100%;
  height: 1.75rem;
  margin: 0;
  background: linear-gradient(var(--soft), var(--soft)) center / 100% 1px no-repeat;
  cursor: pointer;
}

input::-webkit-slider-thumb {
  appearance: none;
  width: 15px;
  height: 15px;
  border: 0;
  border-radius: 50%;
  background: var(--blue);
}

input::-moz-range-thumb {
  width: 15px;
  height: 15px;
  border: 0;
  border-radius: 50%;
  background: var(--blue);
}
