/* It keeps its line while it's empty, so the room doesn't jump when a pin comes or goes. */
.pin-count {
  min-height: 1.25em;
  margin: -.5rem 0 -.6rem;
  color: var(--gold);
  font-size: .85rem;
  line-height: 1.25;
  text-align: center;
}
