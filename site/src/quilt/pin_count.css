/* It keeps its line while it's empty, so the room doesn't jump when a pin comes or goes. */
.pin-count {
  min-height: 1.25em;
  margin: -.4rem 0 -.3rem;
  color: var(--gold);
  font-size: .85rem;
  line-height: 1.25;
  text-align: center;
}

@media (max-width: 640px) {
  .pin-count { margin: -.5rem 0 -.6rem }
}

@media (max-width: 640px) and (max-height: 799px), (max-height: 500px) {
  .pin-count { margin: 0 }
}
