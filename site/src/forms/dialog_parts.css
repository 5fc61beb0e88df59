/* The buttons and any problem stay in sight while a long form scrolls. */
footer {
  position: sticky;
  bottom: 0;
  flex-wrap: wrap;
  justify-content: end;
  background: var(--popover);
  box-shadow: 0 2rem 0 var(--popover);
}

.alert { flex-basis: 100%; max-height: 25dvh; margin: 0; overflow-y: auto; }
