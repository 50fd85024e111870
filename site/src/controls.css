.hold-area {
  position: absolute;
  inset: 0;
  display: grid;
  grid-template: "goals" auto "stage" minmax(0, 1fr) "hold" 5.25rem / minmax(0, 1fr);
  padding-top: var(--bar-height);
  touch-action: none;
  user-select: none;
  -webkit-user-select: none;
  -webkit-touch-callout: none;
}

.hold {
  position: relative;
  display: grid;
  grid-area: hold;
  place-content: center;
  gap: 0;
  place-self: start center;
  width: min(26rem, 100% - 1.5rem);
  height: 4rem;
  border-radius: 2rem;
  background: var(--marigold);
  color: var(--ink);
  text-align: center;
  box-shadow: 0 5px 0 rgb(0 0 0 / 0.4);
  transition: background-color 0.1s, translate 0.06s, box-shadow 0.06s;
}

.hold strong { font-size: 1.15rem; line-height: 1.3; }
.hold small { color: inherit; font-size: 0.85rem; }
.hold.held { translate: 0 4px; box-shadow: 0 1px 0 rgb(0 0 0 / 0.4); }
.hold.advice-nobody, .hold.advice-chewing { background: var(--plum); color: var(--cream); }
.hold.advice-too_thin { background: var(--cream); }
.hold.advice-good { background: var(--mint); }
.hold.advice-would_spoil, .hold.advice-about_to_burst { background: var(--chili); }

/* This leaves room for the panels on either side. */
@media (min-width: 70rem) {
  .hold-area { padding-inline: 17rem; }
}

/* On a phone that's held sideways, the scene gets the whole height and the button moves beside it. */
@media (min-width: 35rem) and (max-height: 30rem) {
  .hold-area { grid-template: "stage goals" auto "stage hold" minmax(0, 1fr) / minmax(0, 1fr) 16rem; padding: 0.25rem; }

  .hold {
    place-self: end center;
    height: min(50vh, 100% - 1.5rem);
    margin-bottom: 1rem;
    padding: 0.5rem;
    white-space: normal;
  }
}

/* The menu is below the scene on a phone, and beside it elsewhere. */
.hold-area.behind-menu { grid-template: "stage" minmax(0, 1fr) / minmax(0, 1fr); padding: 0.5rem 0 33rem; }

@media (min-width: 44rem) {
  .hold-area.behind-menu {
    padding: 2rem var(--menu-inset) 1rem calc(var(--menu-inset) + var(--menu-width));
  }
}
