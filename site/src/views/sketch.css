.sketch {
  display: block;
  width: 520px;
  height: 100%;
  min-height: 164px;
  background: linear-gradient(var(--screen), #1d2f52 60%, #4a4668);
}

.hills { fill: #16233c; }
.ground { fill: #0a111d; }
.search { fill: var(--fault); opacity: 0.17; }
.search-label { fill: #ffb3b3; text-anchor: middle; }
.measure path { fill: none; stroke: #fff; opacity: 0.7; }
.sketch .measure text { fill: #fff; font-size: 13px; font-weight: 600; text-anchor: middle; }

@media (width < 900px) {
  .sketch { width: 100%; height: auto; min-height: 0; }
}

/* The whole picture shrinks on a phone, so its words start out larger. */
@media (width < 520px) {
  .sketch :global(text), .sketch .measure text { font-size: 16px; }
}
