input {
  appearance: none;
  width: 100%;
  height: 1.75rem;
  margin: 0;
  background: linear-gradient(var(--soft), var(--soft)) center / 100% 1px no-repeat;
  cursor: pointer;
}

input::-webkit-slider-thumb {
  appearance: none;
  width: 15px;
  height: 15px;
  border: 0;
  border-radius: 50%;
  background: var(--blue);
}

input::-moz-range-thumb {
  width: 15px;
  height: 15px;
  border: 0;
  border-radius: 50%;
  background: var(--blue);
}

/* Forced colours would drop these backgrounds, so a slider takes the theme's colours itself. */
@media (forced-colors: active) {
  input { --soft: CanvasText; --blue: CanvasText; forced-color-adjust: none; outline-color: Highlight; }

  /* Stet's look lays its own colour over the thumb, as a shadow. */
  input::-webkit-slider-thumb { box-shadow: none; }
  input::-moz-range-thumb { box-shadow: none; }
}
