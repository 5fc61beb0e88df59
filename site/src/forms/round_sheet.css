h3 { margin: 0; font-size: 1.15rem; }
.heading { display: flex; flex-wrap: wrap; align-items: center; gap: 0.2rem 0.6rem; }
.heading label { margin-inline-start: auto; }
.check { grid-template-columns: minmax(0, 2fr) minmax(0, 1.2fr); }
