nav { display: flex }

@media (max-width: 860px) {
  span { display: none }
  nav .quiet { padding-inline: .5rem; font-size: 1.05rem }
}
